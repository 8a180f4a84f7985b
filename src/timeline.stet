// Follows a pension from the death onward, as far as the dates on file say.
import json { Json }
import time { Date }
import ./decision { decide }
import ./facts { Period, Relative }
import ./family { Family }
import ./scheme { Scheme }
import ./succession { Payee }

// A stage lasts until the next one begins.
pub data Stage { from: Date, payees: List<Payee> }
pub Stage is Json

// Returns a stage for the pension's first day, and one for each day on which an award changes.
pub fn timeline_of(scheme: Scheme, family: Family) -> List<Stage> {
  var stages = List<Stage>()
  for day in turning_points(scheme, family) {
    decision = decide(scheme, family, day) catch _ { panic("a turning point is after the death") }
    payees = decision.findings
      .filter(finding => not finding.award.is_nothing())
      .map(finding => Payee { name: finding.name, award: finding.award })
    if stages.last() is some(last) and last.payees == payees { continue }
    stages.push(Stage { from: day, payees })
  }

  stages
}

// Every day on which a verdict could differ from the day before's, in order.
pub fn turning_points(scheme: Scheme, family: Family) -> List<Date> {
  age_limits = scheme.groups.flat_map(group => group.classes.filter_map(class => class.under_age))
  died = family.pensioner.death.on

  // A day is none if its event isn't entered, or falls after the calendar's last day.
  var candidates = family.relatives.flat_map(relative => days_of_change(relative, age_limits))
  candidates.push(died.plus_days(1))

  var days = candidates.filter_map(day => day).filter(day => died < day).sorted()
  days.dedup()
  days
}

fn days_of_change(relative: Relative, age_limits: [Int]) -> List<Date?> {
  var days: List<Date?> = [relative.rejection?.on]
  if relative.death is some(death) { days.push(death.on.plus_days(1)) }
  if relative.birth is some(birth) {
    days.push(birth.on)
    for years in age_limits { days.push(birthday(birth.on, years)) }
  }

  for change in relative.marital_changes { days.push(change.on) }
  for certificate in relative.income_certificates { days.append(edges(certificate.valid)) }
  for paper in relative.papers { days.append(edges(paper.valid)) }
  if relative.disability is some(disability) {
    days.push(disability.since)
    for certificate in disability.certificates { days.append(edges(certificate.valid)) }
  }

  days
}

// The first day that a period covers, and the first that it no longer does.
fn edges(period: Period) -> List<Date?> {
  [period.from, if period.until is some(last) { last.plus_days(1) } else { none }]
}

fn birthday(born: Date, years: Int) -> Date? {
  year = try years.checked_add(born.year)
  Date.of(year, born.month, born.day) else Date.of(year, 3, 1)  // Only 29 February can be missing.
}
