// The insured works, and what they're made of and packed in.
import ./money { Amount, Francs, Percent, WorkAmount }
import ./naming

pub type WholePercent = Int where 0 <= it <= 100
pub type Celsius = Int where 0 <= it <= 2000

pub const max_height_cm = 10_000

// Centimeters above the floor.
pub type Height = Int where 0 <= it <= max_height_cm

pub type Fee = Francs where 0 <= it <= 1_000_000
pub type DegreeRate = Decimal(2) where 0 <= it <= 1

// `water` and `smoke` are the harm that a full soaking or the densest smoke does. Heat does
// `per_degree` percent for each degree above `safe`. `fee` is a conservator's full treatment.
pub table Material | water: WholePercent | smoke: WholePercent | safe: Celsius
    | per_degree: DegreeRate | fee: Fee {
  painting   | 70  | 50 | 50  | 0.50 | 25_000
  paper      | 90  | 60 | 60  | 0.60 | 6_000
  photograph | 100 | 45 | 40  | 1.00 | 4_000
  textile    | 65  | 75 | 60  | 0.55 | 12_000
  wood       | 50  | 35 | 70  | 0.40 | 15_000
  plastic    | 15  | 40 | 50  | 0.80 | 10_000
  glass      | 5   | 10 | 120 | 0.20 | 5_000
  ceramic    | 10  | 15 | 200 | 0.15 | 5_000
  metal      | 20  | 15 | 250 | 0.10 | 10_000
  stone      | 15  | 30 | 300 | 0.15 | 12_000
}

// How much of each peril the packing lets through.
pub table Packing | water: WholePercent | smoke: WholePercent | heat: WholePercent {
  unpacked        | 100                 | 100                 | 100
  wrapped         | 80                  | 40                  | 95
  crate           | 60                  | 20                  | 70
  climate_crate   | 15                  | 5                   | 50
}

pub type AgreedValue = WorkAmount where it > 0

// A threshold of 0 would write off a work that wasn't touched.
pub type Threshold = Percent where it > 0

pub data Work {
  agreed_value: AgreedValue,
  material: Material,
  packing: Packing,
  shelf_cm: Height,
  deductible: Amount,
  owner_percent: Percent,  // The owner's share of what's left after the deductible.
  limit: Amount?,
  write_off_percent: Threshold,  // Of the agreed value.
}

// Each work has the id at the same position. If they were read with policies, it also has the
// number of its policy there, or none if it's insured alone.
pub data Listing { ids: List<Text> = [], works: List<Work> = [], policy_numbers: List<Size?> = [] }

// No two ids differ only in how an accent or a space was typed, or by invisible characters.
pub spec fn Listing.has_distinct_ids(self) -> Bool {
  @ids.size == @works.size and every j in 0..@ids.size {
    every i in 0..j { naming.key_spec(@ids[i]) != naming.key_spec(@ids[j]) }
  }
}
