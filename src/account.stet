// Works out the money from the pension's first day, as data that can be written as JSON.
import json { Json }
import time { Date, YearMonth, days_in_month }
import ./balance { Balance, balance_of }
import ./decision { TooEarly }
import ./document_runs { DocumentRun, DocumentRuns }
import ./facts { Name, Rupees }
import ./family { Family }
import ./month { Division, Entitlement, divide, divide_in_rupees }
import ./rejection { lacking_before_rejection }
import ./scheme { Scheme }
import ./spell { Schedule, Spell }
import ./succession { holdups_of }

pub data Account {
  pensioner: Name,
  scheme: Name,
  from: Date,
  through: Date,
  people: List<Balance>,  // those with anything due, held or received
  holdups: List<DocumentRun>,
  lacking_before_rejection: List<DocumentRun>,
  months: List<MonthEntry>,
}

// One month of an account. Only those with something due or held are listed.
pub data MonthEntry {
  month: YearMonth,
  pension: Rupees,
  unallotted: Rupees,
  people: List<PersonEntry>,
}

pub data PersonEntry { name: Name, due: Rupees, held: Rupees }

pub Account is Json

pub data NoRate { on: Date }

pub NoRate is Shown {
  fn text(self) -> Text {
    "there's no rate on the pension's first day, so give the pensioner's rates one from {@on}"
  }
}

pub data PaidLater { name: Name, through: Date }

pub PaidLater is Shown {
  fn text(self) -> Text {
    "{@name}: a payment is through {@through}, and leaving it out could get it paid twice, so correct that date, or ask for an account through that day or later"
  }
}

pub fn account_of(scheme: Scheme, family: Family, through: Date) -> Account {
  claim if succeeds {
    every month in result.months { adds_up(month) }
  }

  claim if succeeds and scheme.whole_rupees {
    every month in result.months { is_in_whole_rupees(month) }
  }

  claim if not scheme.whole_rupees { divide_in_rupees never called }

  // Nothing is marked for the heirs of someone who may be alive.
  claim if succeeds { marks_only_the_certified_dead(result.people, family) }

  // No account leaves a payment out.
  claim if succeeds {
    every relative in family.relatives { relative.payments.all(each => each.through <= through) }
  }

  from = first_day_of_account(family, through)
  schedule = Schedule(scheme, family)
  var ledger = Ledger(family.relatives.size)
  for month in from.year_month().through(through.year_month()) {
    days = month.first_day().through(month.last_day()).filter(day => from <= day <= through)
    spells = schedule.spells(scheme, family, days)
    ledger.add_documents(spells, scheme, family)
    ledger.add_money(month, spells, scheme, family)
  }

  Account {
    pensioner: family.pensioner.name,
    scheme: scheme.name,
    from,
    through,
    people: ledger.balances(family),
    holdups: ledger.holdups.list(),
    lacking_before_rejection: ledger.lacking.list(),
    months: take ledger.months,
  }
}

// Returns the pension's first day, or refuses an account that can't run from then to `through`.
fn first_day_of_account(family: Family, through: Date) -> Date {
  died = family.pensioner.death.on
  if through <= died { fail TooEarly { died } }
  from = died.plus_days(1) else panic("there's a later day")
  if family.pensioner.rates.all(rate => from < rate.from) { fail NoRate { on: from } }
  if latest_payment(family) is some(latest) and through < latest.through { fail latest }
  from
}

// The latest is the one to name, since an account through its day covers all the others.
fn latest_payment(family: Family) -> PaidLater? {
  claim every relative in family.relatives {
    every payment in relative.payments {
      result is some(latest) and payment.through <= latest.through
    }
  }

  latest_of_each = family.relatives.filter_map(relative => {
    last = try relative.payments.max_by(payment => payment.through)
    PaidLater { name: relative.name, through: last.through }
  })

  latest_of_each.max_by(payment => payment.through)
}

// What's been gathered for the months so far, which are added in order.
type Ledger {
  months: List<MonthEntry> = [],
  totals: List<Entitlement>,  // one for each relative
  holdups: DocumentRuns,
  lacking: DocumentRuns,
}

fn Ledger.new(people: Size) -> Ledger {
  Ledger {
    totals: List.filled(people, Entitlement {}),
    holdups: DocumentRuns(people),
    lacking: DocumentRuns(people),
  }
}

fn Ledger.add_documents(edit self, spells: [Spell], scheme: Scheme, family: Family) {
  for spell in spells {
    on = spell.decision.on
    @holdups.add(spell, person => holdups_of(spell.decision, person))
    @lacking.add(
      spell,
      person => lacking_before_rejection(family.relatives[person], scheme, family.pensioner, on),
    )
  }
}

fn Ledger.add_money(edit self, month: YearMonth, spells: [Spell], scheme: Scheme, family: Family) {
  proved require spells.all(spell => spell.decision.findings.size == family.relatives.size)

  length = days_in_month(month.year, month.month)
  division = if scheme.whole_rupees {
    divide_in_rupees(spells, family.relatives.size, length)
  } else {
    divide(spells, family.relatives.size, length)
  }

  @months.push(month_entry(month, division, family))
  for person, each in division.entitlements { @totals[person] = @totals[person].plus(each) }
}

fn Ledger.balances(self, family: Family) -> List<Balance> {
  claim if succeeds { marks_only_the_certified_dead(result, family) }

  List
    .filled_by(@totals.size, person => balance_of(family.relatives[person], @totals[person]))
    .filter(each => each.due > 0 or each.held > 0 or each.received > 0)
}

fn month_entry(month: YearMonth, division: Division, family: Family) -> MonthEntry {
  claim adds_up(result)
  claim if division.has_no_paise() { is_in_whole_rupees(result) }

  var people = List<PersonEntry>()
  for person, each in division.entitlements {
    invariant people.sum(listed => listed.due + listed.held)
      == division.entitlements[..person].sum(done => done.due + done.held)

    if each.due > 0 or each.held > 0 {
      people.push(PersonEntry {
        name: family.relatives[person].name,
        due: each.due,
        held: each.held,
      })
    }
  }

  MonthEntry { month, pension: division.pension, unallotted: division.unallotted(), people }
}

pub spec fn adds_up(month: MonthEntry) -> Bool {
  month.people.sum(each => each.due.units + each.held.units) + month.unallotted.units
    == month.pension.units
}

pub spec fn is_in_whole_rupees(month: MonthEntry) -> Bool {
  month.pension.units % 100 == 0
    and every each in month.people { each.due.units % 100 == 0 and each.held.units % 100 == 0 }
}

pub spec fn marks_only_the_certified_dead(people: [Balance], family: Family) -> Bool {
  every balance in people {
    if balance.for_heirs {
      family.relatives.any(
        each => each.name == balance.name and each.death is some(death) and death.certified
      )
    }
  }
}
