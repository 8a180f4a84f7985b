// Helpers for the tests that build an account and read it.
import ./account { Account, account_of }
import ./balance { Balance }
import ./facts {
  IncomeCertificate, Payment, Pensioner, Period, Rate, Relative, Rupees, SignedRupees,
}
import ./family { Family }
import ./samples { child, date, ram, sample_scheme }
import ./scheme { Relief, Scheme }

pub fn account_for(
  relatives: List<Relative>,
  through: Str,
  pensioner: Pensioner = ram(),
  scheme: Scheme = sample_scheme(),
) -> Account {
  account_of(scheme, Family(pensioner, relatives), date(through))
}

pub fn rate(from: Str, monthly: Rupees) -> Rate { Rate { from: date(from), monthly } }

pub fn relief(from: Str, percent: Size) -> Relief { Relief { from: date(from), percent } }

pub fn payment(amount: SignedRupees, through: Str) -> Payment {
  Payment { amount, through: date(through) }
}

// No income certificate covers his days from 2026-04-11 to 2026-05-20.
pub fn son_with_a_gap() -> Relative {
  var son = child("Amit", :son, "2003-01-01")
  son.income_certificates[0].valid.until = date("2026-04-10")
  valid = Period { from: date("2026-05-21"), until: none }
  son.income_certificates.push(IncomeCertificate { monthly: 0, valid })
  son
}

// Writes each month as its pension, each person's due+held, and what's unallotted.
pub fn months(account: Account) -> List<Text> {
  account.months.map(month => {
    people = month.people.map(each => "{each.name} {each.due}+{each.held}, ").join("")
    "{month.month} {month.pension}: {people}{month.unallotted} left"
  })
}

// Writes each person as due+held, and then received, to pay, to recover and in doubt.
pub fn balances(account: Account) -> List<Text> {
  account.people.map(each => {
    Balance { name, due, held, received, to_pay, for_heirs, to_recover, in_doubt, .. } = each
    heirs = if for_heirs { " to heirs" } else { "" }
    "{name} {due}+{held}, got {received}, pay {to_pay}{heirs}, recover {to_recover}, doubt {in_doubt}"
  })
}

pub fn holdups(account: Account) -> List<Text> {
  account.holdups.map(each => "{each.name}, {each.document}: {each.from} {each.through}")
}
