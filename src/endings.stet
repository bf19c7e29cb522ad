// With policies, a ledger row ends with its policy's name. Each name is written out beforehand.
import ./collections/schedule { Schedule }
import ./marking { Quoting, RowPart, row_end }

// What follows a row's last figure, for each quoting that the row's label may call for.
pub type Ending { as_needed: RowPart, every_cell: RowPart }

fn Ending.new(name: Str) -> Ending {
  var sheet = marking.sheet_for_ends(name)
  Ending {
    as_needed: row_end(edit sheet, name, :as_needed),
    every_cell: row_end(edit sheet, name, :every_cell),
  }
}

// The quoting that the policy's name calls for by itself.
pub inline fn Ending.quoting(self) -> Quoting { @as_needed.quoting }

pub inline fn Ending.for_row(self, quoting: Quoting) -> [u8] {
  match quoting {
    :as_needed => @as_needed.bytes
    :every_cell => @every_cell.bytes
  }
}

pub type Endings { numbers: [Size?], by_policy: List<Ending>, alone: Ending }

pub fn Endings.new(schedule: Schedule) -> Endings {
  by_policy = schedule.policies.map(policy => Ending(policy.name))
  Endings { numbers: schedule.numbers, by_policy, alone: Ending("") }
}

// The ending for the work at this position.
pub fn Endings.at(self, position: Size) -> read Ending {
  if @numbers[position] is some(number) { @by_policy[number] } else { @alone }
}
