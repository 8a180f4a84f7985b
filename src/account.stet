// Works out the money from the pension's first day, as data that can be written as JSON.
import json { Json }
import time { Date, YearMonth, days_in_month }
import ./decision { TooEarly }
import ./facts { Name, Rupees }
import ./family { Family }
import ./month { Division, divide }
import ./scheme { Scheme }
import ./spell { Schedule }

pub data Account { pensioner: Name, scheme: Name, from: Date, through: Date, months: List<Month> }

// Only those with something due or held are listed.
pub data Month { month: YearMonth, pension: Rupees, unallotted: Rupees, people: List<Allotment> }
pub data Allotment { name: Name, due: Rupees, held: Rupees }

pub Account is Json

pub data NoRate { on: Date }

pub NoRate is Shown {
  fn text(self) -> Text {
    "there's no rate on the pension's first day, so give the pensioner's rates one from {@on}"
  }
}

pub fn account_of(scheme: Scheme, family: Family, through: Date) -> Account {
  died = family.pensioner.death.on
  if through <= died { fail TooEarly { died } }
  from = died.plus_days(1) else panic("there's a later day")
  schedule = Schedule(scheme, family)
  if schedule.rate_on(from) is none { fail NoRate { on: from } }

  var months = List<Month>()
  for month in from.year_month().through(through.year_month()) {
    days = month.first_day().through(month.last_day()).filter(day => from <= day <= through)
    spells = schedule.spells(scheme, family, days)
    division = divide(spells, family.relatives.size, days_in_month(month.year, month.month))
    months.push(month_entry(month, division, family))
  }

  Account { pensioner: family.pensioner.name, scheme: scheme.name, from, through, months }
}

fn month_entry(month: YearMonth, division: Division, family: Family) -> Month {
  var people = List<Allotment>()
  for person, each in division.entitlements {
    if each.due > 0 or each.held > 0 {
      people.push(Allotment { name: family.relatives[person].name, due: each.due, held: each.held })
    }
  }

  Month { month, pension: division.pension, unallotted: division.unallotted, people }
}
