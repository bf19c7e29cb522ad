// The plain reader of the works, scenarios, treaties and policies. A file with a mistake is refused
// whole.
import csv
import ./collections/policies { Policies, Policy }
import ./damage { Scenario, TransportRate, room_celsius }
import ./money { Amount, Francs, Percent }
import ./naming
import ./records { Mistake, each_record }
import ./reinsurance { Cover, Treaty }
import ./sheet
import ./works {
  AgreedValue, Celsius, Height, Listing, Material, Packing, Threshold, WholePercent, Work,
}

data WorkRow {
  id: Text,
  agreed_value: AgreedValue,
  material: Material,
  packing: Packing,
  shelf_cm: Height,
  deductible: Amount,
  owner_percent: Percent,
  limit: Amount?,
  write_off_percent: Threshold,
}

WorkRow is csv.Csv

fn WorkRow.work(self) -> Work {
  Work {
    agreed_value: @agreed_value,
    material: @material,
    packing: @packing,
    shelf_cm: @shelf_cm,
    deductible: @deductible,
    owner_percent: @owner_percent,
    limit: @limit,
    write_off_percent: @write_off_percent,
  }
}

// An empty cell leaves that peril out.
data ScenarioRow {
  name: Text,
  water_cm: Height?,
  smoke_percent: WholePercent?,
  heat_celsius: Celsius?,
}

ScenarioRow is csv.Csv

data PolicyRow { policy: Text, deductible: Amount, limit: Amount? }

PolicyRow is csv.Csv

const padding = ascii_set(" \t")

fn separator_for<T: csv.Csv>(text: Str) -> csv.Separator {
  sheet.separator_of(text, csv.column_names<T>())
}

// `seen` has the names' keys, so it doesn't matter how a name was typed.
fn add_name(edit seen: Set<List<u8>>, name: Str, column: Str) {
  claim if succeeds {
    not (old seen).has(naming.key_spec(name)) and seen.has(naming.key_spec(name))
  }

  claim every key in old seen { seen.has(key) }

  if name.is_empty() { fail Mistake { message: "the {column} is empty" } }
  if not seen.add(naming.key_of(name).bytes) {
    fail Mistake { message: "the {column} \"{name}\" is used twice" }
  }
}

pub const policy_column = "policy"

pub fn works_columns(policies: Policies?) -> List<Text> {
  var names = csv.column_names<WorkRow>()
  if policies is not none { names.push(policy_column) }
  names
}

// The number of the policy that a work's cell names, or none if the work is insured alone.
pub fn policy_in(cell: Str, policies: Policies) -> Size? {
  name = naming.as_printed(cell)
  if name.is_empty() { return none }
  number = policies.number_of(name)
    else fail Mistake { message: "the policy \"{name}\" isn't listed" }
  number
}

pub fn read_works(
  text: Str,
  max_total: Amount = money.max_amount,
  policies: Policies? = none,
) -> Listing {
  claim if succeeds { result.has_distinct_ids() }

  separator = sheet.separator_of(text, works_columns(policies))
  read_works_separated_by(text, separator, max_total, policies)
}

// Limiting the total of the agreed values limits every other total too.
pub fn read_works_separated_by(
  text: Str,
  separator: csv.Separator,
  max_total: Amount = money.max_amount,
  policies: Policies? = none,
) -> Listing {
  claim if succeeds { result.has_distinct_ids() }

  var listing = Listing {}, ids = Set<List<u8>>(), total: Francs = 0
  each_record<WorkRow>(
    text,
    separator,
    (row, reader) => {
      // The ids stay distinct because a new one has to be missing from `ids`, which has them all.
      invariant listing.has_distinct_ids()
      invariant every known in listing.ids { ids.has(naming.key_spec(known)) }

      id = naming.as_printed(row.id)
      add_name(edit ids, id, "id")
      total += row.agreed_value
      if total > max_total {
        fail Mistake { message: "the agreed values add up to more than {max_total}" }
      }

      listing.works.push(row.work())
      listing.ids.push(id)
      if policies is some(listed) {
        cell = reader.get(policy_column) else panic("the header was checked")
        listing.policy_numbers.push(policy_in(cell, listed))
      }
    },
    if policies is none { none } else { policy_column },
  )

  listing
}

pub fn read_scenarios(text: Str) -> List<Scenario> {
  var scenarios = List<Scenario>(), names = Set<List<u8>>()
  each_record<ScenarioRow>(text, separator_for<ScenarioRow>(text), (row, _) => {
    name = naming.as_printed(row.name)
    add_name(edit names, name, "name")
    scenarios.push(Scenario {
      name,
      water_cm: row.water_cm else 0,
      smoke_percent: row.smoke_percent else 0,
      heat_celsius: row.heat_celsius else room_celsius,
    })
  })

  if scenarios.is_empty() { fail Mistake { message: "there are no scenarios" } }
  scenarios
}

pub fn read_cover(text: Str) -> Cover {
  var cover = Cover()
  each_record<Treaty>(text, separator_for<Treaty>(text), (treaty, _) => {
    reinsurer = naming.as_printed(treaty.reinsurer)
    if reinsurer.is_empty() { fail Mistake { message: "the reinsurer is empty" } }
    cover.add(Treaty { ..treaty, reinsurer }) catch conflict {
      fail Mistake { message: conflict.message }
    }
  })

  cover
}

pub fn read_policies(text: Str) -> Policies {
  var list = List<Policy>(), names = Set<List<u8>>()
  each_record<PolicyRow>(text, separator_for<PolicyRow>(text), (row, _) => {
    name = naming.as_printed(row.policy)
    add_name(edit names, name, "policy")
    list.push(Policy { name, deductible: row.deductible, limit: row.limit })
  })

  Policies(list)
}

// It's written like an amount in a file, so it has no exponent, though `Francs.read` allows one.
pub fn read_transport_rate(written: Str) -> TransportRate? {
  figure = written.trim_chars(padding)
  if figure.lower_ascii().has('e') or records.could_mark_thousands(figure) { return none }
  TransportRate.of(try Francs.read(figure))
}
