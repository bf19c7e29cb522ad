// Which policy covers each work, and what that does to one night's claims.
import ./money { Amount, WorkAmount, pro_rata }
import ./policies { Policy }
import ./policy { Settlement }

// `numbers` has each work's place in `policies`, or none if it's insured alone.
pub data Schedule { policies: [Policy], numbers: [Size?] }

// The totals of one policy's works.
pub data Account { damaged_count: Size = 0, loss: Amount = 0, due: Amount = 0 }

// One night's dues, for each work so far and for each policy.
pub type Pool {
  pub readonly schedule: Schedule,
  pub readonly dues: List<WorkAmount>,
  pub readonly accounts: List<Account>,
}

pub fn Pool.new(schedule: Schedule) -> Pool {
  var dues = List<WorkAmount>()
  dues.reserve(schedule.numbers.size)
  Pool { schedule, dues, accounts: List.filled(schedule.policies.size, Account {}) }
}

// `alone` has each work's settlement by its own terms, whose claim is its due.
pub fn Pool.of(schedule: Schedule, alone: [Settlement]) -> Pool {
  from schedule

  var pool = Pool(schedule)
  for settled in alone { pool.add(settled.loss, settled.claim_amount) }
  pool
}

// Adds the file's next work.
pub inline fn Pool.add(edit self, loss: WorkAmount, due: WorkAmount) {
  if @schedule.numbers[@dues.size] is some(number) {
    edit account = @accounts[number]
    account.damaged_count += Int(loss > 0)
    account.loss += loss
    account.due += due
  }

  @dues.push(due)
}

// A policy's claim, and how much of its due and its claim the works so far have had.
data Spread { due: Amount, claim_amount: Amount, due_so_far: Amount = 0, paid: Amount = 0 }

// Rounding the running total, and not each work's part, makes the parts add up to the claim.
inline fn Spread.next(edit self, due: WorkAmount) -> WorkAmount {
  paid_before = @paid
  @due_so_far += due
  @paid = pro_rata(@claim_amount, @due_so_far, @due)
  @paid - paid_before
}

// Gives each work's final claim, once all of them have been added.
pub fn Pool.claims(take self) -> List<WorkAmount> {
  Pool { schedule, dues, accounts } = take self
  var spreads = List.filled_by(accounts.size, number => {
    due = accounts[number].due
    Spread { due, claim_amount: schedule.policies[number].pay(due).claim_amount }
  })

  var amounts = dues
  for position in 0..amounts.size {
    if schedule.numbers[position] is some(number) {
      amounts[position] = spreads[number].next(amounts[position])
    }
  }

  amounts
}

// Gives the same settlements, with the final claims in place of the dues.
pub fn Schedule.apply(self, alone: [Settlement]) -> List<Settlement> {
  claims = Pool.of(self, alone).claims()
  List.filled_by(alone.size, i => Settlement { ..alone[i], claim_amount: claims[i] })
}
