// The report that people read.
import io
import parallel
import printf
import ./assessment { Assessment }
import ./collections/policies { Policy }
import ./collections/statement { PolicyClaim, Statement }
import ./damage { Scenario, room_celsius }
import ./ids { Ids }
import ./inventory { settle_packed }
import ./money { Amount }
import ./outcome { Outcome, Totals }
import ./reinsurance { Cover, Recovery }
import ./shares { Cession, Shares }
import ./tables { Table }
import ./work_claims { Claim }

// One core writes this many scenarios' sections at a time.
const sections_per_piece = 32
const pieces_per_round = 16

// Marks thousands the Swiss way, as in 1'250'000.50.
fn grouped(number: Str) -> Text { number.with_commas().replace(",", "'") }

fn add_shares(edit table: Table, divided: Shares) {
  for share in [divided.owner, divided.insurer, divided.reinsurers] { table.add_francs(share) }
}

fn overview(scenarios: [Scenario], outcomes: [Outcome], cover: Cover) -> Table {
  var table = Table.headed(
    ["Scenario", "Damaged", "Written off", "Loss", "Owners", "Insurer", "Reinsurers"],
    1,
  )
  for i, scenario in scenarios {
    totals = outcomes[i].totals
    table.add_text(scenario.name)
    table.add_count(totals.damaged_count)
    table.add_count(totals.written_off_count)
    table.add_francs(totals.loss())
    add_shares(edit table, Cession(cover, totals.claims).divide(totals.loss(), totals.claims, 0))
  }

  table
}

fn heading(scenario: Scenario) -> Text {
  var perils = List<Text>()
  if scenario.water_cm > 0 { perils.push("{scenario.water_cm} cm of water") }
  if scenario.smoke_percent > 0 { perils.push("{scenario.smoke_percent}% smoke") }
  if scenario.heat_celsius > room_celsius { perils.push("{scenario.heat_celsius} °C") }
  if perils.is_empty() { perils.push("no water, smoke or heat") }
  "== {printf.replace_control_chars(scenario.name)}: {perils.join(", ")} ==\n"
}

fn loss_table(totals: Totals, statement: Statement?, shows_transport: Bool) -> Table {
  var rows: List<(Str, Amount)> = [
    ("Restoration", totals.restoration),
    ("Lost value", totals.lost_value),
  ]
  if shows_transport { rows.push(("Transport", totals.transport)) }
  rows.push(("Write-offs", totals.write_offs))
  rows.push(("Loss", totals.loss()))
  if statement is some(stated) {
    rows.push(("Due", stated.due))
    rows.push(("Policy deductibles", stated.deducted))
    rows.push(("Over policy limits", stated.over_limits))
  }

  rows.push(("Claims", totals.claims))
  var table = Table(2, 1)
  for (label, amount) in rows {
    table.add_text(label)
    table.add_francs(amount)
  }

  table
}

fn claim_table(ids: Ids, largest: [Claim], cession: Cession) -> Table {
  var table = Table.headed(
    ["Largest claims", "Verdict", "Loss", "Claim", "Owner", "Insurer", "Reinsurers"],
    2,
  )
  for filed in largest {
    settled = filed.settlement
    table.add_text(ids.at(filed.position))
    table.add_text(if settled.is_written_off { "write off" } else { "restore" })
    table.add_francs(settled.loss)
    table.add_francs(settled.claim_amount)
    add_shares(edit table, cession.divide(settled.loss, settled.claim_amount, filed.claims_before))
  }

  table
}

fn policy_table(policies: [Policy], largest: [PolicyClaim]) -> Table {
  var table = Table.headed(["Largest policies", "Damaged", "Loss", "Due", "Claim", "Owner"], 1)
  for filed in largest {
    PolicyClaim { number, account, claim_amount } = filed
    table.add_text(policies[number].name)
    table.add_count(account.damaged_count)
    table.add_francs(account.loss)
    table.add_francs(account.due)
    table.add_francs(claim_amount)
    table.add_francs(account.loss - claim_amount)
  }

  table
}

fn treaty_table(recoveries: [Recovery]) -> Table {
  var table = Table.headed(["Reinsurer", "Attachment", "Limit", "Share", "Pays"], 1)
  for recovery in recoveries {
    treaty = recovery.treaty
    table.add_text(treaty.reinsurer)
    table.add_francs(treaty.attachment)
    if treaty.limit is some(limit) { table.add_francs(limit) } else { table.add_text("none") }
    table.add_text("{treaty.share_percent.text().without_trailing_zeros()}%")
    table.add_francs(recovery.amount)
  }

  table
}

fn write_opening(edit out: List<u8>, assessment: Assessment) {
  Assessment { inventory, cover, scenarios, outcomes, .. } = assessment
  count = grouped(inventory.works.size.with_noun("work", "works"))
  out.extend("{count}, agreed value CHF {grouped(inventory.total_value.text())}\n\n")
  overview(scenarios, outcomes, cover).write_to(edit out)
}

fn write_section(edit out: List<u8>, assessment: Assessment, number: Size, shows_transport: Bool) {
  Outcome { totals, largest, statement } = assessment.outcomes[number]
  cover = assessment.cover
  out.push('\n')
  out.extend(heading(assessment.scenarios[number]))
  loss_table(totals, statement, shows_transport).write_to(edit out)
  if not largest.is_empty() {
    out.push('\n')
    claim_table(assessment.inventory.ids, largest, Cession(cover, totals.claims)).write_to(edit out)
  }

  if assessment.policies is some(policies)
      and statement is some(stated)
      and not stated.largest.is_empty() {
    out.push('\n')
    policy_table(policies.list, stated.largest).write_to(edit out)
  }

  recoveries = cover.recoveries(totals.claims)
  if not recoveries.is_empty() {
    out.push('\n')
    treaty_table(recoveries).write_to(edit out)
  }
}

// Writes it in pieces, of which the first is the overview.
pub fn write(assessment: Assessment, shows_transport: Bool, add: fn([u8]) fails io.Error) {
  // Whichever code found a claim that's printed, it keeps every rule that `settling.settle` and
  // `Schedule.settle` do.
  proved require every i, scenario in assessment.scenarios {
    alone = settle_packed(assessment.inventory.works, scenario)
    assessment.outcomes[i].lists_real_claims(
      if assessment.schedule() is some(schedule) { schedule.settle(alone) } else { alone }
    )
  }

  section_count = assessment.scenarios.size
  piece_count = 1 + section_count.ceil_div(sections_per_piece)
  for first in 0..piece_count by pieces_per_round {
    pieces = parallel.filled_by(min(piece_count - first, pieces_per_round), k => {
      var out = List<u8>()
      if first + k == 0 {
        write_opening(edit out, assessment)
      } else {
        start = (first + k - 1) * sections_per_piece
        for number in start..min(start + sections_per_piece, section_count) {
          write_section(edit out, assessment, number, shows_transport)
        }
      }

      out
    })

    for piece in pieces { add(piece) }
  }
}
