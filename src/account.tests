import ./facts {
  Disability, DisabilityCertificate, Event, IncomeCertificate, MaritalChange, Paper, Payment,
  Pensioner, Period, Rate, Relative, SignedRupees,
}
import ./family { InvalidFamily }
import ./money { TooLarge }
import ./samples {
  account_for, became, certified, child, date, ram, ram_without_death_certificate, sample_family,
  sample_family_with, sample_scheme, wife,
}
import ./scheme { Relief, Reliefs }
import ./wording { account_text }

fn rate(from: Str, monthly: Rupees) -> Rate { Rate { from: date(from), monthly } }

fn relief(from: Str, percent: Size) -> Relief { Relief { from: date(from), percent } }

fn son_with_a_gap() -> Relative {
  var son = child("Amit", :son, "2003-01-01")
  son.income_certificates[0].valid.until = date("2026-04-10")
  valid = Period { from: date("2026-05-21"), until: none }
  son.income_certificates.push(IncomeCertificate { monthly: 0, valid })
  son
}

// Writes each month as its pension, each person's due+held, and what's unallotted.
fn months(account: Account) -> List<Text> {
  account.months.map(month => {
    people = month.people.map(each => "{each.name} {each.due}+{each.held}, ").join("")
    "{month.month} {month.pension}: {people}{month.unallotted} left"
  })
}

test "each month is shared as its days are decided" {
  listed = months(account_for(sample_family().relatives, "2026-08-31"))
  expect listed.size == 6
  expect listed[0] == "2026-03 4645.16: Uma 2322.58+0.00, Sita 2322.58+0.00, 0.00 left"
  expect listed[5]
    == "2026-08 9000.00: Mohan 0.00+2612.90, Uma 1887.09+0.00, Sita 4500.00+0.00, 0.01 left"
}

test "rates and relief change within a month, and are entered in any order" {
  scheme = Scheme {
    ..sample_scheme(),
    relief: [relief("2026-04-21", 110), relief("2026-01-01", 50)],
  }

  var rates: List<Rate> = [rate("2026-03-16", 15_000), rate("2026-04-11", 9000)]
  if each(false, true) { rates.reverse() }
  account = account_for([wife()], "2026-05-10", Pensioner { ..ram(), rates }, scheme)
  expect account.months.map(month => month.people[0].due) == [11_612.90, 18_300, 6096.77]
}

test "a gap between certificates is held" {
  expect months(account_for([son_with_a_gap()], "2026-06-30"))[1..3] == [
    "2026-04 9000.00: Amit 3000.00+6000.00, 0.00 left",
    "2026-05 9000.00: Amit 3193.54+5806.46, 0.00 left",
  ]
}

test "paise left by rounding, and days with no claimant, are unallotted" {
  triplets = ["A", "B", "C"].map(name => child(name, :son, "2001-05-01"))
  expect months(account_for(triplets, "2026-05-31", ram(10_000))) == [
    "2026-03 5161.29: A 1720.43+0.00, B 1720.43+0.00, C 1720.43+0.00, 0.00 left",
    "2026-04 10000.00: A 3333.33+0.00, B 3333.33+0.00, C 3333.33+0.00, 0.01 left",
    "2026-05 10000.00: 10000.00 left",
  ]
}

test "an account can cover a single day, and a leap year's February has 29" {
  expect months(account_for([], "2026-03-16")) == ["2026-03 290.32: 290.32 left"]
  expect months(account_for([], "2028-02-28"))[23] == "2028-02 8689.65: 8689.65 left"
}

test "an account can run to the calendar's last day" {
  pensioner = Pensioner { ..ram(died: "9999-11-30"), rates: [rate("0000-01-01", 9000)] }
  expect months(account_for([wife()], "9999-12-31", pensioner))
    == ["9999-12 9000.00: Sita 9000.00+0.00, 0.00 left"]
}

test "an account needs a day of pension, and a rate on the first" {
  relatives = sample_family().relatives
  expect account_for(relatives, "2026-03-15") fails TooEarly { .. }

  var rates = List<Rate>()
  if each(false, true) { rates.push(rate("2026-03-17", 9000)) }
  expect account_for(relatives, "2026-08-31", Pensioner { ..ram(), rates }) fails NoRate { .. }
}

fn payment(amount: SignedRupees, through: Str) -> Payment {
  Payment { amount, through: date(through) }
}

// The sample family's account through August, once Uma has had Rs 25,000 and Mohan's entry has
// changed.
fn with_uma_paid(change_mohan: fn(edit Relative)) -> Account {
  family = sample_family_with(relative => match relative.name {
    "Uma" => relative.payments = [payment(25_000, "2026-08-31")]
    "Mohan" => change_mohan(edit relative)
    else => {}
  })

  account_for(family.relatives, "2026-08-31")
}

// Writes each person as due+held, and then received, to pay, to recover and in doubt.
fn balances(account: Account) -> List<Text> {
  account.people.map(each => {
    Balance { name, due, held, received, to_pay, for_heirs, to_recover, in_doubt, .. } = each
    heirs = if for_heirs { " to heirs" } else { "" }
    "{name} {due}+{held}, got {received}, pay {to_pay}{heirs}, recover {to_recover}, doubt {in_doubt}"
  })
}

const sita_unpaid = "Sita 24822.58+0.00, got 0.00, pay 24822.58, recover 0.00, doubt 0.00"

test "what's due and hasn't been received is to pay" {
  expect balances(account_for(sample_family().relatives, "2026-08-31")) == [
    "Mohan 0.00+2612.90, got 0.00, pay 0.00, recover 0.00, doubt 0.00",
    "Uma 22209.67+0.00, got 0.00, pay 22209.67, recover 0.00, doubt 0.00",
    sita_unpaid,
  ]
}

test "an overpayment is in doubt as far as another's held share could cover it" {
  expect balances(with_uma_paid(_ => {})) == [
    "Mohan 0.00+2612.90, got 0.00, pay 0.00, recover 0.00, doubt 0.00",
    "Uma 22209.67+0.00, got 25000.00, pay 0.00, recover 177.42, doubt 2612.91",
    sita_unpaid,
  ]
}

test "a certificate turns the doubt into money to recover" {
  disability = Disability { certificates: [DisabilityCertificate { percent: 60 }] }
  expect balances(with_uma_paid(mohan => mohan.disability = disability)) == [
    "Mohan 2612.90+0.00, got 0.00, pay 2612.90, recover 0.00, doubt 0.00",
    "Uma 22209.67+0.00, got 25000.00, pay 0.00, recover 2790.33, doubt 0.00",
    sita_unpaid,
  ]
}

test "a rejection turns the doubt into money that's due" {
  expect balances(with_uma_paid(mohan => mohan.rejection = certified("2027-06-01")))
    == ["Uma 24822.58+0.00, got 25000.00, pay 0.00, recover 177.42, doubt 0.00", sita_unpaid]
}

test "what was paid for a person's own held days is in doubt" {
  var son = son_with_a_gap()
  expect balances(account_for([son], "2026-06-30"))
    == ["Amit 19838.70+11806.46, got 0.00, pay 19838.70, recover 0.00, doubt 0.00"]

  son.payments = [payment(20_000, "2026-06-30")]
  expect balances(account_for([son], "2026-06-30"))
    == ["Amit 19838.70+11806.46, got 20000.00, pay 0.00, recover 0.00, doubt 161.30"]
}

test "a widow's arrears go to her heirs, and her overpayment costs her sons nothing" {
  var sita = Relative { ..wife(), death: certified("2026-04-20") }
  twins = ["Lav", "Kush"].map(name => Relative {
    ..child(name, :son, "2009-06-10"),
    other_parent: "Sita",
  })

  sons =
    twins.map(son => "{son.name} 6000.00+0.00, got 0.00, pay 6000.00, recover 0.00, doubt 0.00")
  expect balances(account_for([sita] + twins, "2026-05-31"))
    == ["Sita 10645.16+0.00, got 0.00, pay 10645.16 to heirs, recover 0.00, doubt 0.00"] + sons

  sita.payments = [payment(22_645.16, "2026-05-31"), payment(-9000, "2026-05-31")]
  expect balances(account_for([sita] + twins, "2026-05-31"))
    == ["Sita 10645.16+0.00, got 13645.16, pay 0.00 to heirs, recover 3000.00, doubt 0.00"] + sons
}

test "only a certified death sends the arrears to the heirs, whatever its date" {
  death = Event { on: date(each("2026-04-20", "2027-01-01")), certified: each(true, false) }
  sita = account_for([Relative { ..wife(), death }], "2026-05-31").people[0]
  expect (sita.for_heirs, sita.death_uncertified) == (death.certified, not death.certified)

  alive = account_for([wife()], "2026-05-31").people[0]
  expect not alive.for_heirs and not alive.death_uncertified
}

test "a death that's only reported is printed as that" {
  sita = Relative { ..wife(), death: Event { on: date("2026-07-31") } }
  expect account_text(account_for([sita], "2026-08-31")).contains("""
      Sita: due 40645.16, held 9000.00, received 0.00
        to pay 40645.16 (death reported, not certified), to recover 0.00, in doubt 0.00
    """)

  certain = Relative { ..sita, death: certified("2026-07-31") }
  expect account_text(account_for([certain], "2026-08-31")).contains("""
      Sita: due 40645.16, held 0.00, received 0.00
        to pay 40645.16 for their heirs, to recover 0.00, in doubt 0.00
    """)
}

test "someone with no claim is listed until they've returned all that they were paid" {
  var dev = Relative { name: "Dev", relation: :brother, payments: [payment(500, "2026-03-01")] }
  expect balances(account_for([dev], "2026-05-31"))
    == ["Dev 0.00+0.00, got 500.00, pay 0.00, recover 500.00, doubt 0.00"]

  dev.payments.push(payment(-500, "2026-03-01"))
  expect account_for([dev], "2026-05-31").people.is_empty()
}

test "an account can't end before a payment does, and the latest is named" {
  family = sample_family_with(relative => match relative.name {
    "Mohan" => relative.payments = [payment(1, "2026-08-30")]
    "Uma" => relative.payments = [payment(25_000, "2026-08-31"), payment(1, "2026-04-30")]
    else => {}
  })

  expect account_for(family.relatives, each("2026-08-30", "2026-05-01")) fails PaidLater {
    name: "Uma",
    through,
  } and through == date("2026-08-31")
}

test "a total that's too large to write is refused" {
  largest = Rupees.units(Int.max_value())
  expect account_for([wife()], "2026-04-30", ram(largest)) fails TooLarge {}

  sita = Relative { ..wife(), payments: List.filled(2, payment(largest, "2026-03-31")) }
  expect account_for([sita], "2026-04-30") fails TooLarge {}
}

fn holdups(account: Account) -> List<Text> {
  account.holdups.map(each => "{each.name}, {each.document}: {each.from} {each.through}")
}

test "a holdup that's still open runs to the account's last day" {
  expect holdups(account_for(sample_family().relatives, "2026-08-31"))
    == ["Mohan, disability certificate: 2026-08-14 2026-08-31"]
}

test "an old gap between certificates is listed, as one run across the months" {
  expect holdups(account_for([son_with_a_gap()], "2026-06-30"))
    == ["Amit, income certificate: 2026-04-11 2026-05-20"]
}

test "each document has its own runs, which one day is enough to break" {
  var son = Relative { ..son_with_a_gap(), death: Event { on: date("2026-04-30") } }
  son.income_certificates[1].valid.until = date("2026-05-21")
  expect holdups(account_for([son], "2026-06-30")) == [
    "Amit, income certificate: 2026-04-11 2026-05-20",
    "Amit, income certificate: 2026-05-22 2026-06-30",
    "Amit, death certificate: 2026-05-01 2026-06-30",
  ]
}

test "a run isn't broken when another class asks for the document in another spelling" {
  var scheme = sample_scheme()
  scheme.groups[0].classes[1].papers = ["Ration Card"]
  scheme.groups[0].classes[3].papers = ["ration  card"]
  var uma = child("Uma", :daughter, "2001-08-14")
  uma.papers = [
    Paper {
      name: "ration card",
      valid: Period { from: date("2026-10-01"), until: date("2026-10-31") },
    },
  ]
  expect holdups(account_for([uma], "2026-12-31", scheme: scheme))
    == ["Uma, Ration Card: 2026-03-16 2026-09-30", "Uma, Ration Card: 2026-11-01 2026-12-31"]
}

// The lines that are printed under this heading, or none if it's left out.
fn lacking(account: Account) -> List<Text>? {
  text = account_text(account)
  rest = try text.cut_text("\nDocuments lacking before a rejection\n").1
  rest.cut_text("\n\n").0.lines().map(line => copy line.trim())
}

fn amit_and_bala(rejection: Event, through: Str) -> Account {
  var amit = Relative {
    ..child("Amit", :son, "2003-01-01"),
    rejection,
    payments: [payment(85_645.16, "2026-12-31")],
  }

  amit.income_certificates[0].valid.until = date("2026-03-31")
  account_for([amit, child("Bala", :son, "2008-01-01")], through)
}

test "a debt that arises from a lapsed certificate and a rejection names the certificate" {
  account = amit_and_bala(certified("2027-01-01"), each("2026-12-31", "2027-03-31"))
  expect account.people[0].to_recover == 81_000
  expect account.holdups.is_empty()
  expect lacking(account) == ["Amit: income certificate, from 2026-04-01 to 2026-12-31"]
}

test "nothing is listed as lacking before an order that isn't certified" {
  expect lacking(amit_and_bala(Event { on: date("2027-01-01") }, "2026-12-31")) is none
}

test "a reported marriage's certificate is lacking before a rejection" {
  amit = Relative {
    ..child("Amit", :son, "2003-01-01"),
    marital_changes: [became(:married, "2026-04-01", certified: false)],
    rejection: certified("2026-08-01"),
  }

  expect lacking(account_for([amit], "2026-08-31"))
    == ["Amit: marriage certificate, from 2026-04-01 to 2026-07-31"]
}

test "the pensioner's death certificate can be what's lacking before a rejection" {
  sita = Relative { ..wife(), rejection: certified("2026-08-01") }
  expect lacking(account_for([sita], "2026-08-31", ram_without_death_certificate()))
    == ["Sita: pensioner's death certificate, from 2026-03-16 to 2026-07-31"]
}

test "a document is lacking before a rejection even while someone else is ahead" {
  family = sample_family_with(relative => if relative.name == "Mohan" {
    relative.rejection = certified("2027-06-01")
  })

  expect lacking(account_for(family.relatives, "2026-08-31"))
    == ["Mohan: disability certificate, from 2026-03-16 to 2026-08-31"]
}

test "a document that two classes spell differently is lacking once" {
  var scheme = sample_scheme()
  scheme.groups[0].classes[1].papers = ["Ration Card"]
  scheme.groups[0].classes[3].papers = ["ration  card"]
  uma = Relative { ..child("Uma", :daughter, "2001-08-14"), rejection: certified("2026-10-01") }
  expect lacking(account_for([uma], "2026-12-31", scheme: scheme))
    == ["Uma: Ration Card, from 2026-03-16 to 2026-09-30"]
}

// Bala has had the whole pension for 2026, which is right only if his elder sister has no claim.
fn anu_and_bala(marital_changes: List<MaritalChange>) -> Account {
  anu = Relative { ..child("Anu", :daughter, "2003-01-01"), marital_changes }
  bala = Relative {
    ..child("Bala", :son, "2008-01-01"),
    payments: [payment(85_645.16, "2026-12-31")],
  }

  account_for([anu, bala], "2026-12-31")
}

test "a daughter whose wedding wasn't entered isn't paid as unmarried until her marriage ends" {
  ending = became(each(:widowed, :divorced), each("2026-12-01", "2026-03-16"), each(true, false))
  expect anu_and_bala([ending]) fails InvalidFamily { name: "Anu", .. }
}

test "a daughter's wedding is needed only if she was still married when the pension began" {
  bala_is_due_it_all = "Bala 85645.16+0.00, got 85645.16, pay 0.00, recover 0.00, doubt 0.00"
  expect balances(anu_and_bala([became(:widowed, "2026-03-15")])) == [bala_is_due_it_all]

  widowed = became(:widowed, "2026-12-01")
  expect balances(anu_and_bala([became(:married, "2024-01-01"), widowed])) == [bala_is_due_it_all]

  reported = anu_and_bala([became(:married, "2024-01-01", certified: false), widowed])
  expect holdups(reported) == ["Anu, marriage certificate: 2026-03-16 2026-11-30"]
  expect balances(reported) == [
    "Anu 0.00+76645.16, got 0.00, pay 0.00, recover 0.00, doubt 0.00",
    "Bala 9000.00+0.00, got 85645.16, pay 0.00, recover 0.00, doubt 76645.16",
  ]
}

test "nothing is recovered that the pensioner's death certificate would make due" {
  sita = Relative {
    ..wife(),
    rejection: certified("2026-05-01"),
    payments: [payment(20_000, "2026-05-31")],
  }

  expect balances(account_for([sita], "2026-05-31"))
    == ["Sita 13645.16+0.00, got 20000.00, pay 0.00, recover 6354.84, doubt 0.00"]

  pensioner = ram_without_death_certificate()
  expect balances(account_for([sita], "2026-05-31", pensioner))
    == ["Sita 0.00+0.00, got 20000.00, pay 0.00, recover 6354.84, doubt 13645.16"]

  // The rejection does settle a document of her own.
  expect balances(account_for([Relative { ..sita, papers: [] }], "2026-05-31", pensioner))
    == ["Sita 0.00+0.00, got 20000.00, pay 0.00, recover 20000.00, doubt 0.00"]
}

test "twins in one of four branches are each due an eighth" {
  wives = ["A", "B", "C"].map(name => wife(name))
  twins =
    ["D", "E"].map(name => Relative { ..child(name, :son, "2009-06-10"), other_parent: "Ram" })
  expect account_for(wives + twins, "2026-04-30").months[1].people.map(each => each.due)
    == [2250, 2250, 2250, 1125, 1125]
}

fn whole_rupees(relief: Reliefs = []) -> Scheme {
  Scheme { ..sample_scheme(), relief, whole_rupees: true }
}

test "a widow who was rightly paid in whole rupees has nothing to repay" {
  sita = Relative { ..wife(), payments: [payment(171_672, "2027-03-31")] }
  pensioner = ram(9350, died: "2026-03-31")
  scheme = whole_rupees([relief("2026-01-01", 53)])
  whole = account_for([sita], "2027-03-31", pensioner, scheme)
  expect whole.months.map(month => (month.pension, month.people[0].due))
    == List.filled(12, (Rupees(14_306), Rupees(14_306)))
  expect balances(whole)
    == ["Sita 171672.00+0.00, got 171672.00, pay 0.00, recover 0.00, doubt 0.00"]

  in_paise = account_for([sita], "2027-03-31", pensioner, Scheme { ..scheme, whole_rupees: false })
  expect in_paise.months.size == 12
  expect in_paise.months.all(month => month.pension == 14_305.50 == month.people[0].due)
  expect balances(in_paise)
    == ["Sita 171666.00+0.00, got 171672.00, pay 0.00, recover 6.00, doubt 0.00"]
}

test "the rupee is the one that's nearest to the exact amount" {
  scheme = whole_rupees([relief("2026-01-01", 50)])
  expect months(account_for([wife()], "2026-04-30", ram(9000.33, died: "2026-03-31"), scheme))
    == ["2026-04 13500.00: Sita 13500.00+0.00, 0.00 left"]
  expect months(account_for([wife()], "2026-04-30", ram(9000.34, died: "2026-03-31"), scheme))
    == ["2026-04 13501.00: Sita 13501.00+0.00, 0.00 left"]
}

test "in whole rupees, each month is rounded once, and a payment keeps its paise" {
  scheme = whole_rupees([relief("2026-01-01", 50), relief("2026-04-21", 110)])
  is_short = each(true, false)
  amount: SignedRupees = if is_short { 36_009.67 } else { 36_010.25 }
  sita = Relative { ..wife(), payments: [payment(amount, "2026-05-10")] }
  pensioner = Pensioner { ..ram(), rates: [rate("2026-03-16", 15_000), rate("2026-04-11", 9000)] }
  account = account_for([sita], "2026-05-10", pensioner, scheme)
  expect account.months.map(month => month.people[0].due) == [11_613, 18_300, 6097]
  expect balances(account)
    == if is_short {
      ["Sita 36010.00+0.00, got 36009.67, pay 0.33, recover 0.00, doubt 0.00"]
    } else {
      ["Sita 36010.00+0.00, got 36010.25, pay 0.00, recover 0.25, doubt 0.00"]
    }
}

test "in whole rupees, a widow's last month is split with her son" {
  sita = Relative { ..wife(), death: certified("2026-05-10") }
  lav = Relative { ..child("Lav", :son, "2009-06-10"), other_parent: "Sita" }
  account = account_for([sita, lav], "2026-05-31", ram(), whole_rupees())
  expect months(account)[2] == "2026-05 9000.00: Sita 2903.00+0.00, Lav 6097.00+0.00, 0.00 left"
  expect balances(account) == [
    "Sita 16548.00+0.00, got 0.00, pay 16548.00 to heirs, recover 0.00, doubt 0.00",
    "Lav 6097.00+0.00, got 0.00, pay 6097.00, recover 0.00, doubt 0.00",
  ]
}

test "in whole rupees, what's held and the most that could be due are rounded monthly" {
  var son = Relative { ..son_with_a_gap(), payments: [payment(32_000, "2026-06-30")] }
  son.income_certificates[1].valid.from = date("2026-05-22")
  account = account_for([son], "2026-06-30", ram(), whole_rupees())
  expect months(account)[..3] == [
    "2026-03 4645.00: Amit 4645.00+0.00, 0.00 left",
    "2026-04 9000.00: Amit 3000.00+6000.00, 0.00 left",
    "2026-05 9000.00: Amit 2903.00+6097.00, 0.00 left",
  ]
  expect balances(account)
    == ["Amit 19548.00+12097.00, got 32000.00, pay 0.00, recover 355.00, doubt 12097.00"]
}

test "a rupee that's left by rounding is unallotted" {
  triplets = ["A", "B", "C"].map(name => child(name, :son, "2001-05-01"))
  expect months(account_for(triplets, "2026-05-31", ram(10_000), whole_rupees())) == [
    "2026-03 5161.00: A 1720.00+0.00, B 1720.00+0.00, C 1720.00+0.00, 1.00 left",
    "2026-04 10000.00: A 3333.00+0.00, B 3333.00+0.00, C 3333.00+0.00, 1.00 left",
    "2026-05 10000.00: 10000.00 left",
  ]
}

test "two halves aren't both rounded up, whether they're due or held" {
  expect months(account_for(sample_family().relatives, "2026-03-31", ram(), whole_rupees()))
    == ["2026-03 4645.00: Uma 2322.00+0.00, Sita 2322.00+0.00, 1.00 left"]

  gita = Relative { name: "Gita", relation: :wife }
  expect months(account_for([wife(), gita], "2026-04-30", ram(9001), whole_rupees()))[1]
    == "2026-04 9001.00: Sita 4500.00+0.00, Gita 0.00+4500.00, 1.00 left"
}

test "with nothing pending, a rupee that the month couldn't cover is to recover, and not in doubt" {
  sita = Relative { ..wife(), payments: [payment(2323, "2026-03-31")] }
  expect balances(account_for([sita, wife("Gita")], "2026-03-31", ram(), whole_rupees()))[0]
    == "Sita 2322.00+0.00, got 2323.00, pay 0.00, recover 1.00, doubt 0.00"
}

test "a rupee isn't offered if settling another's claim could take it back" {
  lav = Relative { ..child("Lav", :son, "2009-06-10"), other_parent: "Ram" }
  var kush = Relative { ..lav, name: "Kush", income_certificates: [] }
  expect months(account_for([wife(), lav, kush], "2026-04-30", ram(9001), whole_rupees()))[1]
    == "2026-04 9001.00: Sita 4500.00+0.00, Lav 2250.00+0.00, Kush 0.00+2250.00, 1.00 left"

  kush.rejection = certified("2026-06-01")
  expect months(account_for([wife(), lav, kush], "2026-04-30", ram(9001), whole_rupees()))[1]
    == "2026-04 9001.00: Sita 4500.00+0.00, Lav 4500.00+0.00, 1.00 left"

  kush = Relative { ..lav, name: "Kush" }
  expect months(account_for([wife(), lav, kush], "2026-04-30", ram(9001), whole_rupees()))[1]
    == "2026-04 9001.00: Sita 4501.00+0.00, Lav 2250.00+0.00, Kush 2250.00+0.00, 0.00 left"
}

test "a pending claim delays no rupee that's safe" {
  expect months(account_for([son_with_a_gap()], "2026-05-31", ram(), whole_rupees()))[2]
    == "2026-05 9000.00: Amit 3194.00+5806.00, 0.00 left"

  // Nobody has a claim from the 11th, so those days' pension covers both halves.
  lav = child("Lav", :son, "2001-04-11")
  kush = Relative { ..lav, name: "Kush", income_certificates: [] }
  expect months(account_for([lav, kush], "2026-04-30", ram(9003), whole_rupees()))[1]
    == "2026-04 9003.00: Lav 1501.00+0.00, Kush 0.00+1501.00, 6001.00 left"
}
