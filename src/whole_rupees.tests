// Accounts under a scheme that asks for whole rupees. rounding.tests tries the rounding alone.
import ./account_helpers { account_for, balances, months, payment, rate, relief, son_with_a_gap }
import ./facts { Pensioner, Relative, Rupees, SignedRupees }
import ./samples { certified, child, date, ram, sample_family, sample_scheme, wife }
import ./scheme { Reliefs, Scheme }

fn whole_rupees(relief: Reliefs = []) -> Scheme {
  Scheme { ..sample_scheme(), relief, whole_rupees: true }
}

test "a widow who was rightly paid in whole rupees has nothing to repay" {
  sita = Relative { ..wife(), payments: [payment(171_672, "2027-03-31")] }
  pensioner = ram(9350, died: "2026-03-31")
  scheme = whole_rupees([relief("2026-01-01", 53)])
  whole = account_for([sita], "2027-03-31", pensioner, scheme)
  expect whole.months.map(month => (month.pension, month.people[0].due))
    == List.filled(12, (Rupees(14_306), Rupees(14_306)))
  expect balances(whole)
    == ["Sita 171672.00+0.00, got 171672.00, pay 0.00, recover 0.00, doubt 0.00"]

  in_paise = account_for([sita], "2027-03-31", pensioner, Scheme { ..scheme, whole_rupees: false })
  expect in_paise.months.size == 12
  expect in_paise.months.all(month => month.pension == 14_305.50 == month.people[0].due)
  expect balances(in_paise)
    == ["Sita 171666.00+0.00, got 171672.00, pay 0.00, recover 6.00, doubt 0.00"]
}

test "the rupee is the one that's nearest to the exact amount" {
  scheme = whole_rupees([relief("2026-01-01", 50)])
  expect months(account_for([wife()], "2026-04-30", ram(9000.33, died: "2026-03-31"), scheme))
    == ["2026-04 13500.00: Sita 13500.00+0.00, 0.00 left"]
  expect months(account_for([wife()], "2026-04-30", ram(9000.34, died: "2026-03-31"), scheme))
    == ["2026-04 13501.00: Sita 13501.00+0.00, 0.00 left"]
}

test "in whole rupees, each month is rounded once, and a payment keeps its paise" {
  scheme = whole_rupees([relief("2026-01-01", 50), relief("2026-04-21", 110)])
  is_short = each(true, false)
  amount: SignedRupees = if is_short { 36_009.67 } else { 36_010.25 }
  sita = Relative { ..wife(), payments: [payment(amount, "2026-05-10")] }
  pensioner = Pensioner { ..ram(), rates: [rate("2026-03-16", 15_000), rate("2026-04-11", 9000)] }
  account = account_for([sita], "2026-05-10", pensioner, scheme)
  expect account.months.map(month => month.people[0].due) == [11_613, 18_300, 6097]
  expect balances(account)
    == if is_short {
      ["Sita 36010.00+0.00, got 36009.67, pay 0.33, recover 0.00, doubt 0.00"]
    } else {
      ["Sita 36010.00+0.00, got 36010.25, pay 0.00, recover 0.25, doubt 0.00"]
    }
}

test "in whole rupees, a widow's last month is split with her son" {
  sita = Relative { ..wife(), death: certified("2026-05-10") }
  lav = Relative { ..child("Lav", :son, "2009-06-10"), other_parent: "Sita" }
  account = account_for([sita, lav], "2026-05-31", ram(), whole_rupees())
  expect months(account)[2] == "2026-05 9000.00: Sita 2903.00+0.00, Lav 6097.00+0.00, 0.00 left"
  expect balances(account) == [
    "Sita 16548.00+0.00, got 0.00, pay 16548.00 to heirs, recover 0.00, doubt 0.00",
    "Lav 6097.00+0.00, got 0.00, pay 6097.00, recover 0.00, doubt 0.00",
  ]
}

test "in whole rupees, what's held and the most that could be due are rounded monthly" {
  var son = Relative { ..son_with_a_gap(), payments: [payment(32_000, "2026-06-30")] }
  son.income_certificates[1].valid.from = date("2026-05-22")
  account = account_for([son], "2026-06-30", ram(), whole_rupees())
  expect months(account)[..3] == [
    "2026-03 4645.00: Amit 4645.00+0.00, 0.00 left",
    "2026-04 9000.00: Amit 3000.00+6000.00, 0.00 left",
    "2026-05 9000.00: Amit 2903.00+6097.00, 0.00 left",
  ]
  expect balances(account)
    == ["Amit 19548.00+12097.00, got 32000.00, pay 0.00, recover 355.00, doubt 12097.00"]
}

test "a rupee that's left by rounding is unallotted" {
  triplets = ["A", "B", "C"].map(name => child(name, :son, "2001-05-01"))
  expect months(account_for(triplets, "2026-05-31", ram(10_000), whole_rupees())) == [
    "2026-03 5161.00: A 1720.00+0.00, B 1720.00+0.00, C 1720.00+0.00, 1.00 left",
    "2026-04 10000.00: A 3333.00+0.00, B 3333.00+0.00, C 3333.00+0.00, 1.00 left",
    "2026-05 10000.00: 10000.00 left",
  ]
}

test "two halves aren't both rounded up, whether they're due or held" {
  expect months(account_for(sample_family().relatives, "2026-03-31", ram(), whole_rupees()))
    == ["2026-03 4645.00: Uma 2322.00+0.00, Sita 2322.00+0.00, 1.00 left"]

  gita = Relative { name: "Gita", relation: :wife }
  expect months(account_for([wife(), gita], "2026-04-30", ram(9001), whole_rupees()))[1]
    == "2026-04 9001.00: Sita 4500.00+0.00, Gita 0.00+4500.00, 1.00 left"
}

test "with nothing pending, a rupee that the month couldn't cover is to recover, and not in doubt" {
  sita = Relative { ..wife(), payments: [payment(2323, "2026-03-31")] }
  expect balances(account_for([sita, wife("Gita")], "2026-03-31", ram(), whole_rupees()))[0]
    == "Sita 2322.00+0.00, got 2323.00, pay 0.00, recover 1.00, doubt 0.00"
}

test "a rupee isn't offered if settling another's claim could take it back" {
  lav = Relative { ..child("Lav", :son, "2009-06-10"), other_parent: "Ram" }
  var kush = Relative { ..lav, name: "Kush", income_certificates: [] }
  expect months(account_for([wife(), lav, kush], "2026-04-30", ram(9001), whole_rupees()))[1]
    == "2026-04 9001.00: Sita 4500.00+0.00, Lav 2250.00+0.00, Kush 0.00+2250.00, 1.00 left"

  kush.rejection = certified("2026-06-01")
  expect months(account_for([wife(), lav, kush], "2026-04-30", ram(9001), whole_rupees()))[1]
    == "2026-04 9001.00: Sita 4500.00+0.00, Lav 4500.00+0.00, 1.00 left"

  kush = Relative { ..lav, name: "Kush" }
  expect months(account_for([wife(), lav, kush], "2026-04-30", ram(9001), whole_rupees()))[1]
    == "2026-04 9001.00: Sita 4501.00+0.00, Lav 2250.00+0.00, Kush 2250.00+0.00, 0.00 left"
}

test "a pending claim delays no rupee that's safe" {
  expect months(account_for([son_with_a_gap()], "2026-05-31", ram(), whole_rupees()))[2]
    == "2026-05 9000.00: Amit 3194.00+5806.00, 0.00 left"

  // Nobody has a claim from the 11th, so those days' pension covers both halves.
  lav = child("Lav", :son, "2001-04-11")
  kush = Relative { ..lav, name: "Kush", income_certificates: [] }
  expect months(account_for([lav, kush], "2026-04-30", ram(9003), whole_rupees()))[1]
    == "2026-04 9003.00: Lav 1501.00+0.00, Kush 0.00+1501.00, 6001.00 left"
}

test "a month's later days can take a rupee back" {
  sita = Relative { ..wife(), death: certified("2026-03-17") }
  lav = Relative { ..child("Lav", :son, "2009-06-10"), other_parent: "Sita" }
  expect months(account_for([sita, lav], "2026-03-17", ram(), whole_rupees()))
    == ["2026-03 581.00: Sita 581.00+0.00, 0.00 left"]
  expect months(account_for([sita, lav], "2026-03-19", ram(), whole_rupees()))
    == ["2026-03 1161.00: Sita 580.00+0.00, Lav 580.00+0.00, 1.00 left"]
}
