// With policies, a ledger row ends with its policy's name. Each name is written out beforehand.
import ./collections/schedule { Schedule }
import ./marking { Quoting, RowPart, row_end }

// What follows a row's last figure. `bare` is none if this name puts its row in quotes.
pub type Ending { bare: List<u8>?, in_quotes: List<u8> }

fn Ending.new(name: Str) -> Ending {
  var sheet = marking.sheet_for_ends(name)
  RowPart { bytes, quoting } = row_end(edit sheet, name, :as_needed)
  in_quotes = row_end(edit sheet, name, :every_cell).bytes
  Ending { bare: if quoting is :as_needed { bytes } else { none }, in_quotes }
}

// The quoting that the policy's name calls for by itself.
pub inline fn Ending.quoting(self) -> Quoting {
  if @bare is none { :every_cell } else { :as_needed }
}

pub inline fn Ending.for_row(self, quoting: Quoting) -> [u8] {
  if quoting is :as_needed and @bare is some(bare) { bare } else { @in_quotes }
}

pub type Endings { numbers: [Size?], by_policy: List<Ending>, alone: Ending }

pub fn Endings.new(schedule: Schedule) -> Endings {
  by_policy = schedule.policies.map(policy => Ending(policy.name))
  Endings { numbers: schedule.numbers, by_policy, alone: Ending("") }
}

// The ending for the work at this position.
pub fn Endings.at(self, position: Size) -> read Ending {
  if @numbers[position] is some(number) { @by_policy[number] } else { @alone }
}
