// Compares accounts with a slow model, on generated families. The model decides every day afresh,
// tries every way of settling that day's pending claims, and shares no code with the account.
import time { Date, days_in_month }
import ./account { MonthEntry, PersonEntry, account_of }
import ./balance { Balance }
import ./decision { Finding, decide }
import ./document_runs { DocumentRun }
import ./facts {
  Disability, DisabilityCertificate, Event, IncomeCertificate, MaritalChange, Paper, Payment,
  Pensioner, Period, Rate, Relation, Relative, Rupees, always,
}
import ./family { Family }
import ./priority { Place, share_due }
import ./report { Holdup, report_on }
import ./samples { certified, date, sample_scheme }
import ./scheme { Relief, Scheme }
import ./share { Share }
import ./wording { account_text }

// The pension starts on 2028-01-25, so these days reach through a leap February into March.
type Offset = Int where 0 <= it <= 40
type Paise = Int where 0 <= it <= 2_000_000
type Points = Int where 0 <= it <= 250

type Kin = wife | son | daughter | mother

data Reported { at: Offset, certified: Bool }

data Claimant {
  kin: Kin,
  turns_25: Offset,
  has_papers: Bool,
  claims_disability: Bool,
  income_gap: (Offset, Offset)?,
  end: Ending?,
  received: Paise,
}

type Ending = dies(Reported) | marries(Reported) | rejected(Reported)

data Case {
  claimants: List<Claimant>,
  first_rate: Paise,
  rates: Map<Offset, Paise>,
  relief: Map<Offset, Points>,
  days_left_out: Offset,
} where claimants.size <= 5

fn day_at(offset: Int) -> Date {
  date("2028-01-25").plus_days(offset) else panic("that's within the calendar")
}

fn Case.through(self) -> Date { day_at(40 - @days_left_out) }

fn Reported.event(self) -> Event { Event { on: day_at(@at), certified: @certified } }

fn no_income(from: Date, until: Date?) -> IncomeCertificate {
  IncomeCertificate { monthly: 0, valid: Period { from, until } }
}

fn entry_for(index: Int, claimant: Claimant) -> Relative {
  var relative = Relative {
    name: "P{index}",
    relation: Relation.from_name(claimant.kin.name) else panic("each is a relation"),
    other_parent: if claimant.kin is :son | :daughter { "Ram" } else { none },
    birth: Event {
      on: day_at(claimant.turns_25).plus_months(-25 * 12) else panic("that's in 2003"),
      certified: true,
    },
    income_certificates: if claimant.income_gap is some((a, b)) {
      [no_income(day_at(-9), day_at(min(a, b) - 1)), no_income(day_at(max(a, b) + 1), none)]
    } else {
      [no_income(day_at(-9), none)]
    },
    disability: if claimant.claims_disability { Disability {} } else { none },
    payments: [Payment { amount: Rupees.units(claimant.received), through: day_at(0) }],
  }

  if claimant.has_papers { relative.papers = all_papers() }
  match claimant.end {
    some(:dies(reported)) => relative.death = reported.event()
    some(:rejected(reported)) => relative.rejection = reported.event()
    some(:marries(Reported { at, certified })) =>
      relative.marital_changes = [MaritalChange { became: :married, on: day_at(at), certified }]
    none => {}
  }

  relative
}

fn all_papers() -> List<Paper> {
  [Paper { name: "proof of marriage" }, Paper { name: "dependency certificate" }]
}

fn Case.family(self) -> Family {
  var rates = @rates.map((at, paise) => Rate { from: day_at(at), monthly: Rupees.units(paise) })
  rates.push(Rate { from: day_at(-1), monthly: Rupees.units(@first_rate) })
  Family(
    Pensioner { name: "Ram", death: certified("2028-01-24"), rates },
    List.filled_by(@claimants.size, index => entry_for(index, @claimants[index])),
  )
}

fn Case.scheme(self) -> Scheme {
  relief = @relief.map((at, percent) => Relief { from: day_at(at), percent })
  Scheme { ..sample_scheme(), relief }
}

const whole = 360  // Among five people, a share can be 1/5, 1/8 or 1/9, which all divide this.

fn units(share: Share) -> Int {
  expect whole % share.denominator == 0
  share.numerator * whole / share.denominator
}

fn settlements(findings: [Finding]) -> List<List<Place?>> {
  var ways: List<List<Place?>> = [[]]
  for finding in findings {
    var places = List<Place?>()
    for each in finding.assessments {
      if each.verdict is :eligible { break }
      if each.verdict is :pending(_) { places.push(each.place) }
    }

    places.push(finding.standing.proven)
    ways = ways.flat_map(way => places.map(place => way + [place]))
  }

  ways
}

// These are in units of a month's length, times 100, times `whole`, to the paisa.
data Sums { paid: Int = 0, held: Int = 0, most: Int = 0 }

// Returns the exact pension for some days of one month, and each person's exact sums.
fn add_up(scheme: Scheme, family: Family, days: [Date]) -> (Int, List<Sums>) {
  var pension = 0, sums = List.filled(family.relatives.size, Sums {})
  for day in days {
    rate = family.pensioner.rates.filter(each => each.from <= day).max_by(each => each.from)
      else panic("the first rate starts before the pension")
    percent =
      scheme.relief.filter(each => each.from <= day).max_by(each => each.from)?.percent else 0
    today = rate.monthly.units * 100 + rate.monthly.units * percent
    pension += today * whole
    findings = decide(scheme, family, day).findings
    ways = settlements(findings)
    for i, finding in findings {
      sums[i].paid += today * units(finding.award.paid)
      sums[i].held += today * units(finding.award.held)
      best = ways.map(way => units(share_due(way, i))).max() else panic("there's always a way")
      sums[i].most += today * best
    }
  }

  (pension, sums)
}

// Returns the month, and the most that each person could be due for it.
fn model_month(scheme: Scheme, family: Family, days: [Date]) -> (MonthEntry, List<Rupees>) {
  (pension, sums) = add_up(scheme, family, days)
  paisa = days_in_month(days[0].year, days[0].month) * 100 * whole
  people = List.filled_by(sums.size, i => PersonEntry {
    name: family.relatives[i].name,
    due: Rupees.units(sums[i].paid / paisa),
    held: Rupees.units((sums[i].paid + sums[i].held) / paisa - sums[i].paid / paisa),
  })

  month = MonthEntry {
    month: days[0].year_month(),
    pension: Rupees.units(pension / paisa),
    unallotted: Rupees.units(pension / paisa) - people.sum(each => each.due + each.held),
    people,
  }

  (month, sums.map(each => Rupees.units(each.most / paisa)))
}

test "an account's figures are what its days add up to" (case: Case) {
  (scheme, family) = (case.scheme(), case.family())
  modeled = day_at(0)
    .through(case.through())
    .group_by(day => day.month)
    .map((_, days) => model_month(scheme, family, days))
  balances = List.filled_by(family.relatives.size, i => {
    due = modeled.sum(((month, _)) => month.people[i].due)
    received = Rupees.units(case.claimants[i].received)
    to_recover = max(received - modeled.sum(((_, most)) => most[i]), 0)
    Balance {
      name: "P{i}",
      due,
      held: modeled.sum(((month, _)) => month.people[i].held),
      received,
      to_pay: max(due - received, 0),
      for_heirs: case.claimants[i].end is some(:dies(Reported { certified: true, .. })),
      death_uncertified: case.claimants[i].end is some(:dies(Reported { certified: false, .. })),
      to_recover,
      in_doubt: max(received - due - to_recover, 0),
    }
  })

  account = account_of(scheme, family, case.through())
  expect account.people == balances.filter(each => each.due + each.held + each.received > 0)
  expect account.months == modeled.map(((month, _)) => MonthEntry {
    ..month,
    people: month.people.filter(each => each.due + each.held > 0),
  })
}

// Checks one month against its exact sums, and returns the least and the most that each person's
// `most` may be. The nearest rupee is required wherever the month plainly has room for it.
fn check_whole_month(month: MonthEntry, pension: Int, sums: [Sums]) -> List<(Int, Int)> {
  rupee = days_in_month(month.month.year, month.month.month) * 100 * whole * 100
  limit = nearest(pension, rupee)
  expect month.pension.units == limit
  expect month.people.sum(each => each.due + each.held) + month.unallotted == month.pension

  dues_fit = sums.sum(each => nearest(each.paid, rupee)) <= limit
  awards_fit = sums.sum(each => nearest(each.paid + each.held, rupee)) <= limit
  all_fits = sums.sum(each => nearest(each.most, rupee)) <= limit
  is_settled = sums.all(each => each.paid == each.most)
  List.filled_by(sums.size, i => {
    Sums { paid, held, most } = sums[i]
    listed = month.people.first_where(each => each.name == "P{i}")
    due = listed?.due.units else 0
    awarded = due + (listed?.held.units else 0)
    expect due == nearest(paid, rupee) or (not all_fits and due == down(paid, rupee))
    if held == 0 {
      expect awarded == due
    } else {
      expect awarded == nearest(paid + held, rupee)
        or (not awards_fit and awarded == down(paid + held, rupee))
        or (held < rupee / 100 and awarded == due)  // Less than a paisa isn't held.
    }

    if is_settled { return (due, due) }
    (if dues_fit { nearest(most, rupee) } else { down(most, rupee) }, nearest(most, rupee))
  })
}

// These return paise. `rupee` is how many of the exact amount's units make one.
fn down(exact: Int, rupee: Int) -> Int { exact / rupee * 100 }
fn nearest(exact: Int, rupee: Int) -> Int { down(exact + rupee / 2, rupee) }

test "in whole rupees, figures are the nearest to their exact sums, unless they can't fit" (
  case: Case,
) {
  (scheme, family) = (Scheme { ..case.scheme(), whole_rupees: true }, case.family())
  account = account_of(scheme, family, case.through())
  bounds = account.months.map(month => {
    days = day_at(0).through(case.through()).filter(day => day.year_month() == month.month)
    (pension, sums) = add_up(scheme, family, days)
    check_whole_month(month, pension, sums)
  })

  for i, claimant in case.claimants {
    entries = account.months.flat_map(month => month.people.filter(each => each.name == "P{i}"))
    balance = account.people.first_where(each => each.name == "P{i}")
    expect (balance?.due else 0) == entries.sum(each => each.due)
    expect (balance?.held else 0) == entries.sum(each => each.held)
    expect max(claimant.received - bounds.sum(month => month[i].1), 0)
      <= (balance?.to_recover.units else 0)
      <= max(claimant.received - bounds.sum(month => month[i].0), 0)
  }

  expect account.holdups == account_of(case.scheme(), family, case.through()).holdups
}

test "in whole rupees, the order of entry changes nobody's figures" (case: Case) {
  (scheme, family) = (Scheme { ..case.scheme(), whole_rupees: true }, case.family())
  reversed = Family(family.pensioner, family.relatives.reversed())
  expect account_of(scheme, reversed, case.through()).people.reversed()
    == account_of(scheme, family, case.through()).people
}

// Joins the people and documents that are named on each day into runs, in the account's order.
fn model_runs(case: Case, named_on: fn(Date) -> List<Holdup>) -> List<DocumentRun> {
  var runs = List<DocumentRun>()
  for day in day_at(0).through(case.through()) {
    for holdup in named_on(day) {
      for document in holdup.documents {
        if runs.find_where(
          run => run.name == holdup.name
            and run.document == document
            and run.through.plus_days(1) == day
        ) is some(at) {
          runs[at].through = day
        } else {
          runs.push(DocumentRun { name: holdup.name, document, from: day, through: day })
        }
      }
    }
  }

  runs.sorted_by(
    run => (
      run.name[..],
      runs.find_where(each => each.name == run.name and each.document == run.document) else 0,
    )
  )
}

test "an account's holdups are the runs of days on which a report names them" (case: Case) {
  (scheme, family) = (case.scheme(), case.family())
  expect account_of(scheme, family, case.through()).holdups
    == model_runs(case, day => report_on(scheme, family, day).holdups)
}

// The case's family, with a certified order for some of its claimants, whatever else is reported.
// `has_death_certificate` says whether the pensioner's death is certified.
fn Case.family_with_orders(self, orders: [Offset?; 5], has_death_certificate: Bool) -> Family {
  family = @family()
  var pensioner = family.pensioner, relatives = family.relatives
  pensioner.death.certified = has_death_certificate
  for i in 0..relatives.size {
    if orders[i] is some(at) {
      relatives[i].rejection = Event { on: day_at(at + 1), certified: true }
    }
  }

  Family(pensioner, relatives)
}

fn without_orders(family: Family) -> Family {
  Family(family.pensioner, family.relatives.map(each => Relative { ..each, rejection: none }))
}

fn names_on(day: Date, name: Str, document: Str, printed: Str) -> Bool {
  printed.lines().any(
    line => line.strip_prefix("  {name}: {document}, from ") is some(days)
      and date(days[..10]) <= day <= date(days[14..])
  )
}

test "whoever an order rules out before its date is told of a document that they lacked that day" (
  case: Case,
  orders: [Offset?; 5],
) {
  scheme = case.scheme()
  family = case.family_with_orders(orders, has_death_certificate: each(true, false))
  printed = account_text(account_of(scheme, family, case.through()))
  for day in day_at(0).through(case.through()) {
    otherwise = decide(scheme, without_orders(family), day).findings
    for i, finding in decide(scheme, family, day).findings {
      for class, each in finding.assessments {
        if each.verdict is :ineligible(reasons)
            and reasons.any(reason => reason is :rejected(on) and day < on) {
          expect otherwise[i].assessments[class].verdict is :pending(missing)
            and missing.any(document => names_on(day, finding.name, document, printed))
        }
      }
    }
  }
}

test "what's lacking before a rejection is what would be pending without the order" (
  case: Case,
  orders: [Offset?; 5],
) {
  scheme = case.scheme()
  family = case.family_with_orders(orders, has_death_certificate: each(true, false))
  expected = model_runs(case, day => {
    var named = List<Holdup>()
    for i, finding in decide(scheme, without_orders(family), day).findings {
      if not (family.relatives[i].rejection is some(order) and order.certified and day < order.on) {
        continue
      }

      var documents = List<Text>()
      for each in finding.assessments {
        :pending(missing) = each.verdict else continue
        for document in missing { documents.push_unique(document) }
      }

      named.push(Holdup { name: finding.name, documents })
    }

    named
  })

  expect account_of(scheme, family, case.through()).lacking_before_rejection == expected
}

// What a clerk later enters for one relative. A document can go either way.
type Settlement = nothing | rejection | documents(upheld: Bool)

fn settle(edit relative: Relative, claimant: Claimant, settlement: Settlement) {
  if relative.rejection is some(order) and order.certified { return }
  if settlement is :rejection {
    relative.rejection = Event { on: relative.rejection?.on else day_at(99), certified: true }
  }

  :documents(upheld) = settlement else return
  if upheld {
    relative.papers = all_papers()
    if relative.death is some(death) and not death.certified { relative.death = none }
    relative.marital_changes.retain(change => change.certified)
    relative.rejection = none
  } else {
    if edit relative.death is some(death) { death.certified = true }
    for edit change in relative.marital_changes { change.certified = true }
  }

  if edit relative.disability is some(disability) {
    disability.certificates = [DisabilityCertificate { percent: if upheld { 40 } else { 39 } }]
  }

  if claimant.income_gap is some((a, b)) {
    relative.income_certificates.push(IncomeCertificate {
      monthly: if upheld { 0 } else { 9000 },
      valid: Period { from: day_at(min(a, b)), until: day_at(max(a, b)) },
    })
  }
}

test "once documents or orders arrive, nobody was offered or asked to repay too much" (
  case: Case,
  settlements: [Settlement; 5],
) {
  scheme = Scheme { ..case.scheme(), whole_rupees: each(false, true) }
  var family = case.family(), relatives = family.relatives
  for i, claimant in case.claimants { settle(edit relatives[i], claimant, settlements[i]) }
  after = account_of(scheme, Family(family.pensioner, relatives), case.through())

  // The pensioner's death certificate may be one of the documents that arrive.
  death = Event { ..family.pensioner.death, certified: each(true, false) }
  family = Family(Pensioner { ..family.pensioner, death }, family.relatives)
  for told in account_of(scheme, family, case.through()).people {
    due = after.people.first_where(each => each.name == told.name)?.due else 0
    expect told.due <= due
    expect told.to_pay <= max(due - told.received, 0)
    expect told.to_recover <= max(told.received - due, 0)
  }
}
