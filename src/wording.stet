// Puts a report, a timeline or an account into words.
import ./account { Account, MonthEntry }
import ./balance { Balance }
import ./document_runs { DocumentRun }
import ./report { Entry, Portion, Report }
import ./succession { Payee }
import ./timeline { Stage }
import ./verdict { Reason, Verdict }

pub fn report_text(report: Report) -> Text {
  var text = "Survivor's pension of {report.pensioner} on {report.on}\nUnder: {report.scheme}\n"
  recipients = report.recipients.map(portion_text)
  text += section("Paid now", if recipients.is_empty() { ["nobody"] } else { recipients })
  text += section("Held", report.held.map(portion_text))
  text += section(
    "Documents holding up the decision",
    report.holdups.map(holdup => "{holdup.name}: {holdup.documents.join(", ")}"),
  )
  text += section(
    "Next in line",
    report.next_in_line.map(each => "after {each.after}: {payees_text(each.successors)}"),
  )
  text + section("Each relative", report.relatives.flat_map(entry_lines))
}

pub fn timeline_text(stages: [Stage]) -> Text {
  stages.map(stage => "from {stage.from}: {payees_text(stage.payees)}\n").join("")
}

pub fn account_text(account: Account) -> Text {
  var text =
    "Survivor's pension of {account.pensioner} from {account.from} through {account.through}"
  text += ", in rupees\nUnder: {account.scheme}\n"
  people = account.people.flat_map(balance_lines)
  text += section("Each person", if people.is_empty() { ["nobody"] } else { people })
  text += section("Documents holding up the decision", account.holdups.map(run_text))
  text += section(
    "Documents lacking before a rejection",
    account.lacking_before_rejection.map(run_text),
  )
  text + section("Each month", account.months.flat_map(month_lines))
}

fn balance_lines(balance: Balance) -> List<Text> {
  remark = if balance.for_heirs {
    " for their heirs"
  } else if balance.death_uncertified {
    " (death reported, not certified)"
  } else {
    ""
  }

  [
    "{balance.name}: due {balance.due}, held {balance.held}, received {balance.received}",
    "  to pay {balance.to_pay}{remark}, to recover {balance.to_recover}, in doubt {balance.in_doubt}",
  ]
}

fn run_text(run: DocumentRun) -> Text {
  "{run.name}: {run.document}, from {run.from} to {run.through}"
}

fn month_lines(month: MonthEntry) -> List<Text> {
  var heading = "{month.month}: pension {month.pension}"
  if month.unallotted > 0 { heading += ", unallotted {month.unallotted}" }
  [heading] + month.people.map(each => "  {each.name}: due {each.due}, held {each.held}")
}

fn section(title: Str, lines: List<Text>) -> Text {
  if lines.is_empty() { return "" }
  "\n{title}\n" + lines.map(line => "  {line}\n").join("")
}

fn portion_text(portion: Portion) -> Text { "{portion.name}: {portion.share}, as {portion.class}" }

fn payees_text(payees: [Payee]) -> Text {
  if payees.is_empty() { "nobody" } else { payees.map(payee_text).join(", ") }
}

fn payee_text(payee: Payee) -> Text {
  Payee { name, award } = payee
  if award.held.is_nothing() { return "{name} {award.paid}" }
  if award.paid.is_nothing() { return "{name} {award.held} held" }
  "{name} {award.paid} and {award.held} held"
}

fn entry_lines(entry: Entry) -> List<Text> {
  var heading = "{entry.name}, {entry.relation.name}"
  if entry.other_parent is some(parent) { heading += " of {parent}" }
  heading += ": {entry.status.name}"
  if not entry.behind.is_empty() { heading += ", behind {entry.behind.join(", ")}" }
  if entry.classes.is_empty() { heading += ", as the scheme has no class for this relation" }

  var lines: List<Text> = [heading]
  for each in entry.classes { lines.push("  {each.class}: {verdict_text(each.verdict)}") }
  lines
}

fn verdict_text(verdict: Verdict) -> Text {
  match verdict {
    :eligible => "yes"
    :pending(missing) => "awaits {missing.join(", ")}"
    :ineligible(reasons) => "no ({reasons.map(reason_text).join("; ")})"
  }
}

fn reason_text(reason: Reason) -> Text {
  match reason {
    :not_yet_born => "not yet born"
    :died(day) => "died on {day}"
    :rejected(day) => "claim rejected from {day}"
    :too_old => "has reached the age limit"
    :marital_status(status) => status.name
    :income_too_high(monthly) => "earns Rs {monthly} a month"
    :no_disability_claimed => "no disability claimed"
    :disability_too_low(percent) => "disability is only {percent}%"
  }
}
