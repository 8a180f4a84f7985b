import ./account { Account }
import ./account_helpers { account_for, balances, payment, son_with_a_gap }
import ./facts { Disability, DisabilityCertificate, Event }
import ./samples { certified, child, date, sample_family, sample_family_with, wife }
import ./wording { account_text }

const sita_unpaid = "Sita 24822.58+0.00, got 0.00, pay 24822.58, recover 0.00, doubt 0.00"

test "what's due and hasn't been received is to pay" {
  expect balances(account_for(sample_family().relatives, "2026-08-31")) == [
    "Mohan 0.00+2612.90, got 0.00, pay 0.00, recover 0.00, doubt 0.00",
    "Uma 22209.67+0.00, got 0.00, pay 22209.67, recover 0.00, doubt 0.00",
    sita_unpaid,
  ]
}

// The sample family's account through August, once Uma has had Rs 25,000 and Mohan's entry has
// changed.
fn with_uma_paid(change_mohan: fn(edit Relative)) -> Account {
  family = sample_family_with(relative => match relative.name {
    "Uma" => relative.payments = [payment(25_000, "2026-08-31")]
    "Mohan" => change_mohan(edit relative)
    else => {}
  })

  account_for(family.relatives, "2026-08-31")
}

test "an overpayment is in doubt as far as another's held share could cover it" {
  expect balances(with_uma_paid(_ => {})) == [
    "Mohan 0.00+2612.90, got 0.00, pay 0.00, recover 0.00, doubt 0.00",
    "Uma 22209.67+0.00, got 25000.00, pay 0.00, recover 177.42, doubt 2612.91",
    sita_unpaid,
  ]
}

test "a certificate turns the doubt into money to recover" {
  disability = Disability { certificates: [DisabilityCertificate { percent: 60 }] }
  expect balances(with_uma_paid(mohan => mohan.disability = disability)) == [
    "Mohan 2612.90+0.00, got 0.00, pay 2612.90, recover 0.00, doubt 0.00",
    "Uma 22209.67+0.00, got 25000.00, pay 0.00, recover 2790.33, doubt 0.00",
    sita_unpaid,
  ]
}

test "a rejection turns the doubt into money that's due" {
  expect balances(with_uma_paid(mohan => mohan.rejection = certified("2027-06-01")))
    == ["Uma 24822.58+0.00, got 25000.00, pay 0.00, recover 177.42, doubt 0.00", sita_unpaid]
}

test "what was paid for a person's own held days is in doubt" {
  var son = son_with_a_gap()
  expect balances(account_for([son], "2026-06-30"))
    == ["Amit 19838.70+11806.46, got 0.00, pay 19838.70, recover 0.00, doubt 0.00"]

  son.payments = [payment(20_000, "2026-06-30")]
  expect balances(account_for([son], "2026-06-30"))
    == ["Amit 19838.70+11806.46, got 20000.00, pay 0.00, recover 0.00, doubt 161.30"]
}

test "a widow's arrears go to her heirs, and her overpayment costs her sons nothing" {
  var sita = Relative { ..wife(), death: certified("2026-04-20") }
  twins = ["Lav", "Kush"].map(name => Relative {
    ..child(name, :son, "2009-06-10"),
    other_parent: "Sita",
  })

  sons =
    twins.map(son => "{son.name} 6000.00+0.00, got 0.00, pay 6000.00, recover 0.00, doubt 0.00")
  expect balances(account_for([sita] + twins, "2026-05-31"))
    == ["Sita 10645.16+0.00, got 0.00, pay 10645.16 to heirs, recover 0.00, doubt 0.00"] + sons

  sita.payments = [payment(22_645.16, "2026-05-31"), payment(-9000, "2026-05-31")]
  expect balances(account_for([sita] + twins, "2026-05-31"))
    == ["Sita 10645.16+0.00, got 13645.16, pay 0.00 to heirs, recover 3000.00, doubt 0.00"] + sons
}

test "only a certified death sends the arrears to the heirs, whatever its date" {
  death = Event { on: date(each("2026-04-20", "2027-01-01")), certified: each(true, false) }
  sita = account_for([Relative { ..wife(), death }], "2026-05-31").people[0]
  expect (sita.for_heirs, sita.death_uncertified) == (death.certified, not death.certified)

  alive = account_for([wife()], "2026-05-31").people[0]
  expect not alive.for_heirs and not alive.death_uncertified
}

test "a death that's only reported is printed as that" {
  sita = Relative { ..wife(), death: Event { on: date("2026-07-31") } }
  expect account_text(account_for([sita], "2026-08-31")).contains("""
      Sita: due 40645.16, held 9000.00, received 0.00
        to pay 40645.16 (death reported, not certified), to recover 0.00, in doubt 0.00
    """)

  certain = Relative { ..sita, death: certified("2026-07-31") }
  expect account_text(account_for([certain], "2026-08-31")).contains("""
      Sita: due 40645.16, held 0.00, received 0.00
        to pay 40645.16 for their heirs, to recover 0.00, in doubt 0.00
    """)
}

test "someone with no claim is listed until they've returned all that they were paid" {
  var dev = Relative { name: "Dev", relation: :brother, payments: [payment(500, "2026-03-01")] }
  expect balances(account_for([dev], "2026-05-31"))
    == ["Dev 0.00+0.00, got 500.00, pay 0.00, recover 500.00, doubt 0.00"]

  dev.payments.push(payment(-500, "2026-03-01"))
  expect account_for([dev], "2026-05-31").people.is_empty()
}
