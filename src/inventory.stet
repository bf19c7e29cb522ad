// All of the works, packed so that a million of them take little memory.
import ./damage { Scenario }
import ./ids { Ids }
import ./money { Amount, Francs, Percent }
import ./settling { Settlement }
import ./works { Height, Listing, Material, Packing, Work }

// A work in three fields of seven bytes. Each starts with an amount, followed by:
// - after the agreed value, the shelf and the material
// - after the deductible, the owner's percentage and the packing
// - after the limit, the write-off percentage
pub type Packed { bytes: [u8; 21] }
  claim fields_in(@bytes).are_valid()

// The least that can be packed: a centime's worth, with a threshold of 0.01%.
const blank = Packed { bytes: [1, 0, 0, 0, 0, 0, 0, 0, 0, 0, 0, 0, 0, 0, 0, 0, 0, 0, 0x40, 0, 0] }

const amount_bits = 38
const number_bits = 14
const case_bits = 4

expect money.max_work_amount.units < 1 << amount_bits
expect Material.all.size <= 1 << case_bits and Packing.all.size <= 1 << case_bits

type FieldNumber = Int where 0 <= it < 1 << number_bits
type FieldCase = Int where 0 <= it < 1 << case_bits

inline fn field(amount: money.WorkAmount, number: FieldNumber, case: FieldCase) -> u64 {
  u64(amount.units) | (u64(number) << amount_bits) | (u64(case) << (amount_bits + number_bits))
}

inline fn bits_at(word: u64, start: Int, count: Int) -> Int {
  Int((word >> start) & ((u64(1) << count) - 1))
}

inline fn amount_in(word: u64) -> Francs { Francs.units(bits_at(word, 0, amount_bits)) }
inline fn number_in(word: u64) -> Int { bits_at(word, amount_bits, number_bits) }
inline fn case_in(word: u64) -> Int { bits_at(word, amount_bits + number_bits, case_bits) }

// No loss is above the agreed value, so a higher deductible or limit is stored as that.
pub spec fn capped(work: Work) -> Work {
  value = work.agreed_value
  Work { ..work, deductible: min(work.deductible, value), limit: min(work.limit else value, value) }
}

// Every scenario settles a packed work as it would the one in the file.
pub proof fn packing_changes_nothing(work: Work, scenario: Scenario) {
  claim settling.settle(capped(work), scenario) == settling.settle(work, scenario)
}

inline fn Packed.store(edit self, work: Work) {
  claim @work() == capped(work)

  value = work.agreed_value
  first = field(value, work.shelf_cm, Int(work.material))
  second = field(min(work.deductible, value), work.owner_percent.units, Int(work.packing))
  third = field(min(work.limit else value, value), work.write_off_percent.units, 0)

  store_fields(edit @bytes, Fields { first, second, third })

  // The first field reads back by this lemma, and the prover finds the other two in the same way.
  proof field_reads_back(fields_in(@bytes).first, value, work.shelf_cm, Int(work.material))
}

inline fn store_fields(edit bytes: [u8; 21], fields: Fields) {
  proved require fields.first < 1 << 56, fields.second < 1 << 56, fields.third < 1 << 56

  claim holds_field(fields_in(bytes).first, fields.first)
  claim holds_field(fields_in(bytes).second, fields.second)
  claim holds_field(fields_in(bytes).third, fields.third)

  bytes.store_le64(0, fields.first)
  bytes.store_le64(7, fields.second)
  bytes.store_le64(13, (fields.second >> 48) | (fields.third << 8))
}

// A word that's read has the start of the next field in its last byte.
spec fn holds_field(word: u64, stored: u64) -> Bool { word & 0xff_ffff_ffff_ffff == stored }

proof fn field_reads_back(
  word: u64,
  amount: money.WorkAmount,
  number: FieldNumber,
  case: FieldCase,
) {
  require holds_field(word, field(amount, number, case))

  claim amount_in(word) == amount, number_in(word) == number, case_in(word) == case
}

pub fn Packed.new(work: Work) -> Packed {
  claim result.work() == capped(work)

  var packed = copy blank
  packed.store(work)
  packed
}

// The three fields, which vector code can take apart for many works at once.
pub data Fields { first: u64, second: u64, third: u64 }

pub inline fn Fields.agreed_value(self) -> Francs { amount_in(@first) }
pub inline fn Fields.deductible(self) -> Francs { amount_in(@second) }
pub inline fn Fields.limit(self) -> Francs { amount_in(@third) }
pub inline fn Fields.owner_hundredths(self) -> Int { number_in(@second) }
pub inline fn Fields.write_off_hundredths(self) -> Int { number_in(@third) }

spec fn Fields.are_valid(self) -> Bool {
  0 < @agreed_value() <= money.max_work_amount
    and @deductible() <= @agreed_value()
    and @limit() <= @agreed_value()
    and @owner_hundredths() <= money.whole
    and 0 < @write_off_hundredths() <= money.whole
    and number_in(@first) <= works.max_height_cm
    and case_in(@first) < Material.all.size
    and case_in(@second) < Packing.all.size
}

inline fn fields_in(bytes: [u8; 21]) -> Fields {
  Fields { first: bytes.load_le64(0), second: bytes.load_le64(7), third: bytes.load_le64(13) >> 8 }
}

pub inline fn Packed.fields(self) -> Fields { fields_in(@bytes) }

pub inline fn Packed.agreed_value(self) -> Francs { @fields().agreed_value() }
pub inline fn Packed.shelf_cm(self) -> Height { number_in(@fields().first) }

// Numbers each pair of a material and a packing.
pub inline fn Packed.kind(self) -> Size {
  case_in(@fields().first) * Packing.all.size + case_in(@fields().second)
}

pub const kinds: List<(Material, Packing)> =
  Material.all.flat_map(material => Packing.all.map(packing => (material, packing)))

pub inline fn Packed.work(self) -> Work {
  claim never panics
  claim result.deductible <= result.agreed_value

  fields = @fields()
  Work {
    agreed_value: fields.agreed_value(),
    material: Material.all[case_in(fields.first)],
    packing: Packing.all[case_in(fields.second)],
    shelf_cm: @shelf_cm(),
    deductible: fields.deductible(),
    owner_percent: Percent.units(fields.owner_hundredths()),
    limit: fields.limit(),
    write_off_percent: Percent.units(fields.write_off_hundredths()),
  }
}

// Each work's settlement by the plain code, in the file's order.
pub spec fn settle_packed(packed: [Packed], scenario: Scenario) -> [Settlement] {
  packed.map(one => settling.settle(one.work(), scenario))
}

pub proof fn names_are_ignored(packed: [Packed], first: Scenario, second: Scenario) {
  require first.is_like(second)

  claim settle_packed(packed, first) == settle_packed(packed, second)
}

pub proof fn settled_in_parts(packed: [Packed], scenario: Scenario, start: Int, end: Int) {
  require 0 <= start <= end <= packed.size

  claim settle_packed(packed[start..end], scenario) == settle_packed(packed, scenario)[start..end]
}

// The works, their ids and any numbers of their policies are in the file's order, as in a Listing.
pub type Inventory {
  pub readonly ids: Ids = Ids(),
  pub readonly works: List<Packed> = [],
  pub readonly total_value: Amount = 0,
  pub policy_numbers: List<Size?> = [],
}
  claim @total_value.units == @works.sum(packed => packed.agreed_value().units)

pub fn Inventory.new() -> Inventory { Inventory {} }

pub fn Inventory.of(listing: Listing) -> Inventory {
  claim result.works.size == listing.works.size
  claim every i, work in listing.works { result.works[i].work() == capped(work) }

  var inventory = Inventory { policy_numbers: listing.policy_numbers }
  inventory.extend(
    listing.works.size,
    (i, edit ids) => ids.push(listing.ids[i]),
    i => listing.works[i],
  )
  inventory
}

// Adds `count` works. `push_id` has to push one id.
pub inline fn Inventory.extend<E>(
  edit self,
  count: Size,
  push_id: fn(Size, edit Ids) fails E,
  work_at: fn(Size) -> Work,
) {
  for i in 0..count { push_id(i, edit @ids) }

  // They're packed in place, since copying one that was just packed would wait for its stores.
  var total_value: Francs = @total_value
  start = @works.size
  @works.grow_by(count, blank)
  for i in 0..count {
    invariant total_value.units == @works[..start + i].sum(packed => packed.agreed_value().units)
    invariant every done in 0..i { @works[start + done].work() == capped(work_at(done)) }

    work = work_at(i)
    @works[start + i].store(work)
    total_value += work.agreed_value
  }

  @total_value = total_value
}

pub fn Inventory.reserve(edit self, work_count: Size, id_bytes: Size) {
  @works.reserve(work_count)
  @ids.reserve(id_bytes)
}

pub fn Inventory.append(edit self, later: Inventory) {
  claim @works == old @works + later.works

  @ids.append(later.ids)
  @works.extend(later.works)
  @policy_numbers.extend(later.policy_numbers)
  @total_value += later.total_value
}

// An inventory is settled like the listing that it was made of.
pub proof fn settled_as_listed(listing: Listing, scenario: Scenario) {
  claim if Inventory.of(listing) returns inventory {
    settle_packed(inventory.works, scenario) == settling.settle_all(listing.works, scenario)
  }
}
