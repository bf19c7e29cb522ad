// All of the works, packed so that a million of them take little memory.
import ./ids { Ids }
import ./money { Amount, Francs, Percent }
import ./works { Height, Listing, Material, Packing, Work }

// A work in three fields of seven bytes. Each starts with an amount, followed by:
// - after the agreed value, the shelf and the material
// - after the deductible, the owner's percentage and the packing
// - after the limit, the write-off percentage
pub type Packed { bytes: [u8; 21] }

const blank = Packed { bytes: [0; 21] }

const amount_bits = 38
const number_bits = 14
const case_bits = 4

expect money.max_work_amount.units < 1 << amount_bits
expect Material.all.size <= 1 << case_bits and Packing.all.size <= 1 << case_bits

type FieldNumber = Int where 0 <= it < 1 << number_bits
type FieldCase = Int where 0 <= it < 1 << case_bits

inline fn field(amount: money.WorkAmount, number: FieldNumber, case: FieldCase) -> u64 {
  u64(amount.units) | (u64(number) << amount_bits) | (u64(case) << (amount_bits + number_bits))
}

inline fn bits_at(word: u64, start: Int, count: Int) -> Int {
  Int((word >> start) & ((u64(1) << count) - 1))
}

inline fn amount_in(word: u64) -> Francs { Francs.units(bits_at(word, 0, amount_bits)) }
inline fn number_in(word: u64) -> Int { bits_at(word, amount_bits, number_bits) }
inline fn case_in(word: u64) -> Int { bits_at(word, amount_bits + number_bits, case_bits) }

// No loss is above the agreed value, so a higher deductible or limit is stored as that.
inline fn Packed.store(edit self, work: Work) {
  value = work.agreed_value
  first = field(value, work.shelf_cm, Int(work.material))
  second = field(min(work.deductible, value), work.owner_percent.units, Int(work.packing))
  third = field(min(work.limit else value, value), work.write_off_percent.units, 0)

  @bytes.store_le64(0, first)
  @bytes.store_le64(7, second)
  @bytes.store_le64(13, (second >> 48) | (third << 8))
}

pub fn Packed.new(work: Work) -> Packed {
  var packed = copy blank
  packed.store(work)
  packed
}

// The three fields, which vector code can take apart for many works at once.
pub data Fields { first: u64, second: u64, third: u64 }

pub inline fn Fields.agreed_value(self) -> Francs { amount_in(@first) }
pub inline fn Fields.deductible(self) -> Francs { amount_in(@second) }
pub inline fn Fields.limit(self) -> Francs { amount_in(@third) }
pub inline fn Fields.owner_hundredths(self) -> Int { number_in(@second) }
pub inline fn Fields.write_off_hundredths(self) -> Int { number_in(@third) }

pub inline fn Packed.fields(self) -> Fields {
  Fields {
    first: @bytes.load_le64(0),
    second: @bytes.load_le64(7),
    third: @bytes.load_le64(13) >> 8,
  }
}

pub inline fn Packed.agreed_value(self) -> Francs { @fields().agreed_value() }
pub inline fn Packed.shelf_cm(self) -> Height { number_in(@fields().first) }

// Numbers each pair of a material and a packing.
pub inline fn Packed.kind(self) -> Size {
  case_in(@fields().first) * Packing.all.size + case_in(@fields().second)
}

pub const kinds: List<(Material, Packing)> =
  Material.all.flat_map(material => Packing.all.map(packing => (material, packing)))

// Every scenario settles this work as it would the one that was packed.
pub inline fn Packed.work(self) -> Work {
  fields = @fields()
  Work {
    agreed_value: fields.agreed_value(),
    material: Material.all[case_in(fields.first)],
    packing: Packing.all[case_in(fields.second)],
    shelf_cm: @shelf_cm(),
    deductible: fields.deductible(),
    owner_percent: Percent.units(fields.owner_hundredths()),
    limit: fields.limit(),
    write_off_percent: Percent.units(fields.write_off_hundredths()),
  }
}

// The works and their ids are in the file's order.
pub type Inventory {
  pub readonly ids: Ids = Ids(),
  pub readonly works: List<Packed> = [],
  pub readonly total_value: Amount = 0,
}

pub fn Inventory.new() -> Inventory { Inventory {} }

pub fn Inventory.of(listing: Listing) -> Inventory {
  var inventory = Inventory()
  inventory.extend(
    listing.works.size,
    (i, edit ids) => ids.push(listing.ids[i]),
    i => listing.works[i],
  )
  inventory
}

// Adds `count` works. `push_id` has to push one id.
pub inline fn Inventory.extend<E>(
  edit self,
  count: Size,
  push_id: fn(Size, edit Ids) fails E,
  work_at: fn(Size) -> Work,
) {
  for i in 0..count { push_id(i, edit @ids) }

  // They're packed in place, since copying one that was just packed would wait for its stores.
  var total_value: Francs = @total_value
  @works.grow_by(count, blank)
  for i, edit packed in @works.last_items(count) {
    work = work_at(i)
    packed.store(work)
    total_value += work.agreed_value
  }

  @total_value = total_value
}

pub fn Inventory.reserve(edit self, work_count: Size, id_bytes: Size) {
  @works.reserve(work_count)
  @ids.reserve(id_bytes)
}

pub fn Inventory.append(edit self, later: Inventory) {
  @ids.append(later.ids)
  @works.extend(later.works)
  @total_value += later.total_value
}
