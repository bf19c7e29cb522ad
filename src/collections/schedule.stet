// Which collection's policy covers each work, and what that does to one scenario's claims.
//
// `alone` is always each work's settlement by its own terms, whose claim is its due.
import ../money { Amount, Francs, WorkAmount, pro_rata }
import ../settling { Settlement, claims_of, loss_of }
import ./policies { Policy }

// `numbers` has each work's place in `policies`, or none if it's insured alone.
pub data Schedule { policies: [Policy], numbers: [Size?] }

// The settlements of a policy's works, among the first `end` works.
pub spec fn Schedule.works_of(self, number: Int, settled: [Settlement], end: Int) -> [Settlement] {
  if end <= 0 { return [] }
  earlier = @works_of(number, settled, end - 1)
  if end <= settled.size and @number_at(end - 1) == number {
    earlier + [settled[end - 1]]
  } else {
    earlier
  }
}

// It's -1 for a work that no policy covers.
pub spec fn Schedule.number_at(self, position: Int) -> Int {
  if 0 <= position < @numbers.size
      and @numbers[position] is some(number)
      and number < @policies.size {
    number
  } else {
    -1
  }
}

pub spec fn Schedule.due_of(self, number: Int, alone: [Settlement], end: Int) -> Int {
  claim result >= 0

  claims_of(@works_of(number, alone, end))
}

pub spec fn Schedule.claim_of(self, number: Int, alone: [Settlement]) -> Int {
  claim 0 <= result <= @due_of(number, alone, alone.size)

  if @policies.get(number) is some(listed) {
    listed.claim_for(@due_of(number, alone, alone.size))
  } else {
    0
  }
}

spec fn part_of(amount: Int, part: Int, total: Int) -> Int {
  if total == 0 { 0 } else { part * amount / total }
}

// What a policy pays for its works among the first `end`.
pub spec fn Schedule.paid_up_to(self, number: Int, alone: [Settlement], end: Int) -> Int {
  part_of(@claim_of(number, alone), @due_of(number, alone, end), @due_of(number, alone, alone.size))
}

pub spec fn Schedule.claim_at(self, alone: [Settlement], position: Int) -> Int {
  require 0 <= position < alone.size

  // No work's claim is negative, or exceeds its due.
  claim 0 <= result <= alone[position].claim_amount.units

  number = @number_at(position)
  if number < 0 { return alone[position].claim_amount.units }
  proof part_is_bounded(
    @claim_of(number, alone),
    @due_of(number, alone, position),
    alone[position].claim_amount.units,
    @due_of(number, alone, alone.size),
  )
  @paid_up_to(number, alone, position + 1) - @paid_up_to(number, alone, position)
}

// Each work's final settlement. Only the claim changes.
pub spec fn Schedule.settle(self, alone: [Settlement]) -> [Settlement] {
  claim result.size == alone.size
  claim every i, settled in result {
    settled.claim_amount.units == @claim_at(alone, i)
      and settled.damage == alone[i].damage
      and settled.is_written_off == alone[i].is_written_off
      and settled.loss == alone[i].loss
  }

  range_list(0, alone.size)
    .map(i => Settlement { ..alone[i], claim_amount: Francs.units(@claim_at(alone, i)) })
}

proof fn part_is_bounded(amount: Int, before: Int, due: Int, total: Int) {
  require 0 <= amount <= total, before >= 0, due >= 0

  claim 0 <= part_of(amount, before + due, total) - part_of(amount, before, total) <= due
}

// The totals of one policy's works.
pub data Account { damaged_count: Size = 0, loss: Amount = 0, due: Amount = 0 }

pub spec fn Account.adds_up(self, works: [Settlement]) -> Bool {
  @damaged_count == works.count(one => one.loss > 0)
    and @loss.units == loss_of(works)
    and @due.units == claims_of(works)
}

// One scenario's dues, for each work so far and for each policy.
pub type Pool {
  pub readonly schedule: Schedule,
  pub readonly dues: List<WorkAmount>,
  pub readonly accounts: List<Account>,
  pub readonly alone: ProofOnly<List<Settlement>>,
}
  claim @dues.size <= @alone.size, @accounts.size == @schedule.policies.size
  claim every i, due in @dues { due == @alone[i].claim_amount }
  claim every number, account in @accounts {
    account.adds_up(@schedule.works_of(number, @alone, @dues.size))
  }

pub spec fn Pool.is_full(self) -> Bool { @dues.size == @alone.size }

pub fn Pool.new(schedule: Schedule, alone: ProofOnly<List<Settlement>>) -> Pool {
  claim identical(result.schedule, schedule), result.alone == alone, result.dues.is_empty()

  var dues = List<WorkAmount>()
  dues.reserve(schedule.numbers.size)
  Pool { schedule, dues, accounts: List.filled(schedule.policies.size, Account {}), alone }
}

pub fn Pool.of(schedule: Schedule, alone: [Settlement]) -> Pool {
  from schedule

  claim identical(result.schedule, schedule), result.alone == alone, result.is_full()

  var pool = Pool(schedule, proof_only(alone))
  for settled in alone { pool.add(settled.loss, settled.claim_amount) }

  pool
}

// Adds the file's next work.
pub inline fn Pool.add(edit self, loss: WorkAmount, due: WorkAmount) {
  proved require @dues.size < @alone.size
  proved require loss == @alone[@dues.size].loss, due == @alone[@dues.size].claim_amount

  claim identical(@schedule, old @schedule), @alone == old @alone, @dues.size == old @dues.size + 1

  if @schedule.numbers[@dues.size] is some(number) {
    edit account = @accounts[number]
    account.damaged_count += Int(loss > 0)
    account.loss += loss
    account.due += due
  }

  @dues.push(due)
}

// A policy's claim, and how much of its due and its claim the works so far have had.
data Spread { due: Amount, claim_amount: Amount, due_so_far: Amount = 0, paid: Amount = 0 }

// Rounding the running total, and not each work's part, makes the parts add up to the claim.
inline fn Spread.next(edit self, due: WorkAmount) -> WorkAmount {
  paid_before = @paid
  @due_so_far += due
  @paid = pro_rata(@claim_amount, @due_so_far, @due)
  @paid - paid_before
}

// Gives each work's final claim.
pub fn Pool.claims(take self) -> List<WorkAmount> {
  proved require @is_full()

  claim result.size == (old @alone).size
  claim every i, amount in result { amount.units == (old @schedule).claim_at(old @alone, i) }

  Pool { schedule, dues, accounts, alone } = take self
  var spreads = List.filled_by(accounts.size, number => {
    due = accounts[number].due
    Spread { due, claim_amount: schedule.policies[number].pay(due).claim_amount }
  })

  var amounts = dues
  for position in 0..amounts.size {
    invariant amounts.size == alone.size, spreads.size == schedule.policies.size
    invariant every i in 0..position { amounts[i].units == schedule.claim_at(alone, i) }
    invariant every i in position..amounts.size { amounts[i] == alone[i].claim_amount }
    invariant every number, spread in spreads {
      spread.due.units == schedule.due_of(number, alone, alone.size)
        and spread.claim_amount.units == schedule.claim_of(number, alone)
        and spread.due_so_far.units == schedule.due_of(number, alone, position)
        and spread.paid.units == schedule.paid_up_to(number, alone, position)
    }

    if schedule.numbers[position] is some(number) {
      amounts[position] = spreads[number].next(amounts[position])
    }
  }

  amounts
}

// Gives the same settlements, with the final claims in place of the dues.
pub fn Schedule.apply(self, alone: [Settlement]) -> List<Settlement> {
  claim result == @settle(alone)

  claims = Pool.of(self, alone).claims()
  List.filled_by(alone.size, i => Settlement { ..alone[i], claim_amount: claims[i] })
}
