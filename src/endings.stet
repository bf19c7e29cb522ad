// With policies, a ledger row ends with its policy's name, which is marked as labels.stet marks the
// other names. The csv library puts a whole row in quotes if any of its names calls for that.
import csv
import ./labels { format_for, formula, with_own_mark }
import ./schedule { Schedule }

// What follows a row's last figure. `bare` is none if this name puts its row in quotes.
pub data Ending { bare: Text?, in_quotes: Text }

fn Ending.new(name: Str) -> Ending {
  var sheet = csv.Writer.for_people(',', [:general, format_for(name)], :lf)
  sheet.write_row(["0", with_own_mark(name)])
  bare = sheet.take_text()
  sheet.write_row([formula, with_own_mark(name)])
  quoted = sheet.take_text()
  Ending { bare: bare.strip_prefix("0"), in_quotes: quoted[quoted.find_or_end(',')..] }
}

pub type Endings { numbers: [Size?], by_policy: List<Ending>, alone: Ending }

pub fn Endings.new(schedule: Schedule) -> Endings {
  by_policy = schedule.policies.map(policy => Ending(policy.name))
  Endings { numbers: schedule.numbers, by_policy, alone: Ending("") }
}

// The ending for the work at this position.
pub fn Endings.at(self, position: Size) -> read Ending {
  if @numbers[position] is some(number) { @by_policy[number] } else { @alone }
}
