import ./account_helpers { account_for, months, payment, rate, relief, son_with_a_gap }
import ./facts { Pensioner, Rate, Relative }
import ./money { TooLarge }
import ./samples { child, date, ram, sample_family, sample_family_with, sample_scheme, wife }

test "each month is shared as its days are decided" {
  listed = months(account_for(sample_family().relatives, "2026-08-31"))
  expect listed.size == 6
  expect listed[0] == "2026-03 4645.16: Uma 2322.58+0.00, Sita 2322.58+0.00, 0.00 left"
  expect listed[5]
    == "2026-08 9000.00: Mohan 0.00+2612.90, Uma 1887.09+0.00, Sita 4500.00+0.00, 0.01 left"
}

test "rates and relief change within a month, and are entered in any order" {
  scheme = Scheme {
    ..sample_scheme(),
    relief: [relief("2026-04-21", 110), relief("2026-01-01", 50)],
  }

  var rates: List<Rate> = [rate("2026-03-16", 15_000), rate("2026-04-11", 9000)]
  if each(false, true) { rates.reverse() }
  account = account_for([wife()], "2026-05-10", Pensioner { ..ram(), rates }, scheme)
  expect account.months.map(month => month.people[0].due) == [11_612.90, 18_300, 6096.77]
}

test "a gap between certificates is held" {
  expect months(account_for([son_with_a_gap()], "2026-06-30"))[1..3] == [
    "2026-04 9000.00: Amit 3000.00+6000.00, 0.00 left",
    "2026-05 9000.00: Amit 3193.54+5806.46, 0.00 left",
  ]
}

test "paise left by rounding, and days with no claimant, are unallotted" {
  triplets = ["A", "B", "C"].map(name => child(name, :son, "2001-05-01"))
  expect months(account_for(triplets, "2026-05-31", ram(10_000))) == [
    "2026-03 5161.29: A 1720.43+0.00, B 1720.43+0.00, C 1720.43+0.00, 0.00 left",
    "2026-04 10000.00: A 3333.33+0.00, B 3333.33+0.00, C 3333.33+0.00, 0.01 left",
    "2026-05 10000.00: 10000.00 left",
  ]
}

test "twins in one of four branches are each due an eighth" {
  wives = ["A", "B", "C"].map(name => wife(name))
  twins =
    ["D", "E"].map(name => Relative { ..child(name, :son, "2009-06-10"), other_parent: "Ram" })
  expect account_for(wives + twins, "2026-04-30").months[1].people.map(each => each.due)
    == [2250, 2250, 2250, 1125, 1125]
}

test "an account can cover a single day, and a leap year's February has 29" {
  expect months(account_for([], "2026-03-16")) == ["2026-03 290.32: 290.32 left"]
  expect months(account_for([], "2028-02-28"))[23] == "2028-02 8689.65: 8689.65 left"
}

test "an account can run to the calendar's last day" {
  pensioner = Pensioner { ..ram(died: "9999-11-30"), rates: [rate("0000-01-01", 9000)] }
  expect months(account_for([wife()], "9999-12-31", pensioner))
    == ["9999-12 9000.00: Sita 9000.00+0.00, 0.00 left"]
}

test "an account needs a day of pension, and a rate on the first" {
  relatives = sample_family().relatives
  expect account_for(relatives, "2026-03-15") fails TooEarly { .. }

  var rates = List<Rate>()
  if each(false, true) { rates.push(rate("2026-03-17", 9000)) }
  expect account_for(relatives, "2026-08-31", Pensioner { ..ram(), rates }) fails NoRate { .. }
}

test "an account can't end before a payment does, and the latest is named" {
  family = sample_family_with(relative => match relative.name {
    "Mohan" => relative.payments = [payment(1, "2026-08-30")]
    "Uma" => relative.payments = [payment(25_000, "2026-08-31"), payment(1, "2026-04-30")]
    else => {}
  })

  expect account_for(family.relatives, each("2026-08-30", "2026-05-01")) fails PaidLater {
    name: "Uma",
    through,
  } and through == date("2026-08-31")
}

test "a total that's too large to write is refused" {
  largest = Rupees.units(Int.max_value())
  expect account_for([wife()], "2026-04-30", ram(largest)) fails TooLarge {}

  sita = Relative { ..wife(), payments: List.filled(2, payment(largest, "2026-03-31")) }
  expect account_for([sita], "2026-04-30") fails TooLarge {}
}
