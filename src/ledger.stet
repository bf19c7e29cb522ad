// Lists every loss and its shares as CSV, for a spreadsheet.
import csv
import io
import ./damage { Scenario }
import ./inventory { Inventory }
import ./money { Francs }
import ./policy
import ./reinsurance { Cover }
import ./shares { Cession }

data Row {
  scenario: Text,
  id: Text,
  agreed_value: Francs,
  restoration: Francs,
  lost_value: Francs,
  written_off: Bool,
  loss: Francs,
  owner: Francs,
  insurer: Francs,
  reinsurers: Francs,
}

Row is csv.Csv

// Writing the rows takes far longer than settling the works, so this uses the plain code.
pub fn write(
  inventory: Inventory,
  scenarios: [Scenario],
  cover: Cover,
  add: fn([u8]) fails io.Error,
) {
  var sheet = csv.Writer.for_people(',', line_ending: :lf)
  add("\u{feff}")  // Without a byte-order mark, Excel garbles names such as Zürich.
  sheet.write_header<Row>()
  add(sheet.take_text())

  for scenario in scenarios {
    settlements = inventory.works.map(packed => policy.settle(packed.work(), scenario))
    claims = Francs.units(settlements.sum(settled => settled.claim_amount.units))
    for i, divided in Cession(cover, claims).divide_all(settlements) {
      settled = settlements[i]
      if settled.loss == 0 { continue }

      sheet.write_record(Row {
        scenario: scenario.name,
        id: inventory.ids.at(i),
        agreed_value: inventory.works[i].agreed_value(),
        restoration: settled.damage.restoration,
        lost_value: settled.damage.lost_value,
        written_off: settled.is_written_off,
        loss: settled.loss,
        owner: divided.owner,
        insurer: divided.insurer,
        reinsurers: divided.reinsurers,
      }) catch _ {
        panic("every row has the header's columns")
      }

      add(sheet.take_text())
    }
  }
}
