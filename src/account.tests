import ./facts { IncomeCertificate, Paper, Pensioner, Period, Rate, Relative }
import ./samples { certified, child, date, sample_family, sample_scheme }
import ./scheme { Relief }

fn rate(from: Str, monthly: Rupees) -> Rate { Rate { from: date(from), monthly } }

fn family_at(rates: List<Rate>, relatives: List<Relative>) -> Family {
  Family(Pensioner { name: "Ram", death: certified("2026-03-15"), rates }, relatives)
}

fn account_for(relatives: List<Relative>, through: Str, monthly: Rupees = 9000) -> Account {
  account_of(sample_scheme(), family_at([rate("2026-03-16", monthly)], relatives), date(through))
}

fn wife() -> Relative {
  Relative { name: "Sita", relation: :wife, papers: [Paper { name: "proof of marriage" }] }
}

fn son_with_a_gap() -> Relative {
  var son = child("Amit", :son, "2003-01-01")
  son.income_certificates[0].valid.until = date("2026-04-10")
  valid = Period { from: date("2026-05-21"), until: none }
  son.income_certificates.push(IncomeCertificate { monthly: 0, valid })
  son
}

// Writes each month as its pension, each person's due+held, and what's unallotted.
fn months(account: Account) -> List<Text> {
  account.months.map(month => {
    people = month.people.map(each => "{each.name} {each.due}+{each.held}, ").join("")
    "{month.month} {month.pension}: {people}{month.unallotted} left"
  })
}

test "each month is shared as its days are decided" {
  listed = months(account_for(sample_family().relatives, "2026-08-31"))
  expect listed.size == 6
  expect listed[0] == "2026-03 4645.16: Uma 2322.58+0.00, Sita 2322.58+0.00, 0.00 left"
  expect listed[5]
    == "2026-08 9000.00: Mohan 0.00+2612.90, Uma 1887.09+0.00, Sita 4500.00+0.00, 0.01 left"
}

test "rates and relief change within a month, and are entered in any order" {
  var scheme = sample_scheme()
  scheme.relief = [
    Relief { from: date("2026-04-21"), percent: 110 },
    Relief { from: date("2026-01-01"), percent: 50 },
  ]
  var rates: List<Rate> = [rate("2026-03-16", 15_000), rate("2026-04-11", 9000)]
  if each(false, true) { rates.reverse() }
  account = account_of(scheme, family_at(rates, [wife()]), date("2026-05-10"))
  expect account.months.map(month => month.people[0].due) == [11_612.90, 18_300, 6096.77]
}

test "a gap between certificates is held" {
  expect months(account_for([son_with_a_gap()], "2026-06-30"))[1..3] == [
    "2026-04 9000.00: Amit 3000.00+6000.00, 0.00 left",
    "2026-05 9000.00: Amit 3193.54+5806.46, 0.00 left",
  ]
}

test "paise left by rounding, and days with no claimant, are unallotted" {
  triplets = ["A", "B", "C"].map(name => child(name, :son, "2001-05-01"))
  expect months(account_for(triplets, "2026-05-31", 10_000)) == [
    "2026-03 5161.29: A 1720.43+0.00, B 1720.43+0.00, C 1720.43+0.00, 0.00 left",
    "2026-04 10000.00: A 3333.33+0.00, B 3333.33+0.00, C 3333.33+0.00, 0.01 left",
    "2026-05 10000.00: 10000.00 left",
  ]
}

test "an account can cover a single day, and a leap year's February has 29" {
  expect months(account_for([], "2026-03-16")) == ["2026-03 290.32: 290.32 left"]
  expect months(account_for([], "2028-02-28"))[23] == "2028-02 8689.65: 8689.65 left"
}

test "an account can run to the calendar's last day" {
  pensioner = Pensioner {
    name: "Ram",
    death: certified("9999-11-30"),
    rates: [rate("0000-01-01", 9000)],
  }

  account = account_of(sample_scheme(), Family(pensioner, [wife()]), date("9999-12-31"))
  expect months(account) == ["9999-12 9000.00: Sita 9000.00+0.00, 0.00 left"]
}

test "an account needs a day of pension, and a rate on the first" {
  relatives = sample_family().relatives
  expect account_for(relatives, "2026-03-15") fails TooEarly { .. }

  var rates = List<Rate>()
  if each(false, true) { rates.push(rate("2026-03-17", 9000)) }
  expect account_of(sample_scheme(), family_at(rates, relatives), date("2026-08-31")) fails NoRate {
    ..,
  }
}
