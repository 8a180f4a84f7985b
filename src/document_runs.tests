import ./account_helpers { account_for, holdups, son_with_a_gap }
import ./facts { Event, Paper, Period, Relative }
import ./samples { child, date, sample_family, sample_scheme, wife }
import ./wording { account_text }

test "a holdup that's still open runs to the account's last day" {
  expect holdups(account_for(sample_family().relatives, "2026-08-31"))
    == ["Mohan, disability certificate: 2026-08-14 2026-08-31"]
}

test "an old gap between certificates is listed, as one run across the months" {
  expect holdups(account_for([son_with_a_gap()], "2026-06-30"))
    == ["Amit, income certificate: 2026-04-11 2026-05-20"]
}

test "each document has its own runs, which one day is enough to break" {
  var son = Relative { ..son_with_a_gap(), death: Event { on: date("2026-04-30") } }
  son.income_certificates[1].valid.until = date("2026-05-21")
  expect holdups(account_for([son], "2026-06-30")) == [
    "Amit, income certificate: 2026-04-11 2026-05-20",
    "Amit, income certificate: 2026-05-22 2026-06-30",
    "Amit, death certificate: 2026-05-01 2026-06-30",
  ]
}

test "a run isn't broken when another class asks for the document in another spelling" {
  var scheme = sample_scheme()
  scheme.groups[0].classes[1].papers = ["Ration Card"]
  scheme.groups[0].classes[3].papers = ["ration  card"]
  var uma = child("Uma", :daughter, "2001-08-14")
  uma.papers = [
    Paper {
      name: "ration card",
      valid: Period { from: date("2026-10-01"), until: date("2026-10-31") },
    },
  ]
  expect holdups(account_for([uma], "2026-12-31", scheme: scheme))
    == ["Uma, Ration Card: 2026-03-16 2026-09-30", "Uma, Ration Card: 2026-11-01 2026-12-31"]
}

test "someone with nothing due or held still has their holdups listed" {
  sita = Relative { ..wife(), papers: [] }
  lav = Relative {
    ..child("Lav", :son, "2009-06-10"),
    other_parent: "Sita",
    income_certificates: [],
  }

  expect account_text(account_for([sita, lav], "2026-04-30")).contains("""
    Each person
      Sita: due 0.00, held 13645.16, received 0.00
        to pay 0.00, to recover 0.00, in doubt 0.00

    Documents holding up the decision
      Sita: proof of marriage, from 2026-03-16 to 2026-04-30
      Lav: income certificate, from 2026-03-16 to 2026-04-30

    Each month
    """)
}
