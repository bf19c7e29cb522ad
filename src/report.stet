// The report that people read.
import printf
import unicode
import ./damage { Scenario, room_celsius }
import ./ids { Ids }
import ./inventory { Inventory }
import ./money { Francs }
import ./outcome { Claim, Outcome, Totals }
import ./reinsurance { Cover, Recovery, Treaty }
import ./shares { Cession, Shares }

// Marks thousands the Swiss way, as in 1'250'000.50.
fn grouped(number: Str) -> Text { number.with_commas().replace(",", "'") }

fn francs(amount: Francs) -> Text { grouped(amount.text()) }

fn share_cells(divided: Shares) -> List<Text> {
  [francs(divided.owner), francs(divided.insurer), francs(divided.reinsurers)]
}

// The first `text_columns` are aligned left, and the figures after them right.
fn layout(rows: [List<Text>], text_columns: Size) -> Text {
  alignments = List.filled_by(rows[0].size, column => if column < text_columns {
    unicode.Align.left
  } else {
    unicode.Align.right
  })

  unicode.format_table(rows, alignments)
}

fn overview(scenarios: [Scenario], outcomes: [Outcome], cover: Cover) -> Text {
  var rows: List<List<Text>> = [
    ["Scenario", "Damaged", "Written off", "Loss", "Owners", "Insurer", "Reinsurers"],
  ]
  for i, scenario in scenarios {
    totals = outcomes[i].totals
    divided = Cession(cover, totals.claims).divide(totals.loss(), totals.claims, 0)
    cells: List<Text> = [
      scenario.name,
      grouped("{totals.damaged_count}"),
      grouped("{totals.written_off_count}"),
      francs(totals.loss()),
    ]
    rows.push(cells + share_cells(divided))
  }

  layout(rows, 1)
}

fn heading(scenario: Scenario) -> Text {
  var perils = List<Text>()
  if scenario.water_cm > 0 { perils.push("{scenario.water_cm} cm of water") }
  if scenario.smoke_percent > 0 { perils.push("{scenario.smoke_percent}% smoke") }
  if scenario.heat_celsius > room_celsius { perils.push("{scenario.heat_celsius} °C") }
  if perils.is_empty() { perils.push("no water, smoke or heat") }
  "== {printf.replace_control_chars(scenario.name)}: {perils.join(", ")} ==\n"
}

fn loss_table(totals: Totals) -> Text {
  rows: List<List<Text>> = [
    ["Restoration", francs(totals.restoration)],
    ["Lost value", francs(totals.lost_value)],
    ["Write-offs", francs(totals.write_offs)],
    ["Loss", francs(totals.loss())],
    ["Claims", francs(totals.claims)],
  ]
  layout(rows, 1)
}

fn claim_table(ids: Ids, largest: [Claim], cession: Cession) -> Text {
  var rows: List<List<Text>> = [
    ["Largest claims", "Verdict", "Loss", "Claim", "Owner", "Insurer", "Reinsurers"],
  ]
  for filed in largest {
    settled = filed.settlement
    divided = cession.divide(settled.loss, settled.claim_amount, filed.claims_before)
    cells: List<Text> = [
      ids.at(filed.position),
      if settled.is_written_off { "write off" } else { "restore" },
      francs(settled.loss),
      francs(settled.claim_amount),
    ]
    rows.push(cells + share_cells(divided))
  }

  layout(rows, 2)
}

fn treaty_table(recoveries: [Recovery]) -> Text {
  var rows: List<List<Text>> = [["Reinsurer", "Attachment", "Limit", "Share", "Pays"]]
  for recovery in recoveries {
    treaty = recovery.treaty
    rows.push([
      treaty.reinsurer,
      francs(treaty.attachment),
      if treaty.limit is some(limit) { francs(limit) } else { "none" },
      "{treaty.share_percent.text().without_trailing_zeros()}%",
      francs(recovery.amount),
    ])
  }

  layout(rows, 1)
}

pub fn render(
  inventory: Inventory,
  scenarios: [Scenario],
  outcomes: [Outcome],
  cover: Cover,
) -> Text {
  require outcomes.size == scenarios.size

  count = grouped(inventory.works.size.with_noun("work", "works"))
  var sections: List<Text> = [
    "{count}, agreed value CHF {francs(inventory.total_value)}\n",
    overview(scenarios, outcomes, cover),
  ]
  for i, scenario in scenarios {
    Outcome { totals, largest } = outcomes[i]
    sections.push(heading(scenario) + loss_table(totals))
    if not largest.is_empty() {
      sections.push(claim_table(inventory.ids, largest, Cession(cover, totals.claims)))
    }

    recoveries = cover.recoveries(totals.claims)
    if not recoveries.is_empty() { sections.push(treaty_table(recoveries)) }
  }

  sections.join("\n")
}
