import ./account { Account }
import ./account_helpers { account_for, balances, payment }
import ./decision { decide }
import ./facts { Disability }
import ./samples {
  anyone, awards, became, certified, child, date, family_with, judged,
  ram_without_death_certificate, sample_family_with, sample_scheme, timeline_lines, wife,
}
import ./wording { account_text }

test "a certified rejection settles a claim that lacks documents" {
  class = Class { ..anyone, papers: ["affidavit"] }
  order = `"rejection": {"on": "2026-09-01", "certified": true}`
  rejected = Verdict.ineligible([:rejected(date("2026-09-01"))])
  expect judged(class, order, each("2026-08-31", "2026-09-01")) == rejected
  expect judged(anyone, order, "2026-08-31") == :eligible
  expect judged(anyone, order, "2026-09-01") == rejected
  expect judged(class, order.replace("true", "false"), "2026-08-31") == :pending(["affidavit"])
  expect judged(class, order.replace("true", "false"), "2026-09-01")
    == :pending(["rejection order", "affidavit"])
}

test "before its date, a rejection is the reason only where the claim would be pending" {
  family = sample_family_with(relative => if relative.name == "Mohan" {
    relative.rejection = certified("2027-06-01")
  })

  findings = decide(sample_scheme(), family, date("2027-01-08")).findings
  mohan = try findings.first_where(finding => finding.name == "Mohan")
  expect mohan.assessments.map(each => each.verdict)
    == [:ineligible([:too_old]), :ineligible([:rejected(date("2027-06-01"))])]
  expect awards(family, "2027-01-08") == "Uma 1/2+0, Sita 1/2+0"
}

test "a rejection releases what was held before its date, once it's certified" {
  order = Event { on: date("2027-06-01"), certified: each(true, false) }
  family =
    sample_family_with(relative => if relative.name == "Mohan" { relative.rejection = order })
  expect timeline_lines(family)
    == if order.certified {
      ["from 2026-03-16: Uma 1/2, Sita 1/2"]
    } else {
      ["from 2026-03-16: Uma 1/2, Sita 1/2", "from 2026-08-14: Mohan 1/2 held, Sita 1/2"]
    }
}

test "a rejection leaves the days on which its claimant was rightly paid" {
  amit = Relative {
    ..child("Amit", :son, "2001-08-14"),
    disability: Disability {},
    rejection: certified("2027-06-01"),
  }

  expect timeline_lines(family_with([amit, child("Bela", :daughter, "1999-01-01")]))
    == ["from 2026-03-16: Amit 1", "from 2026-08-14: Bela 1"]
}

// The lines that are printed under this heading, or none if it's left out.
fn lacking(account: Account) -> List<Text>? {
  text = account_text(account)
  rest = try text.cut_text("\nDocuments lacking before a rejection\n").1
  rest.cut_text("\n\n").0.lines().map(line => copy line.trim())
}

fn amit_and_bala(rejection: Event, through: Str) -> Account {
  var amit = Relative {
    ..child("Amit", :son, "2003-01-01"),
    rejection,
    payments: [payment(85_645.16, "2026-12-31")],
  }

  amit.income_certificates[0].valid.until = date("2026-03-31")
  account_for([amit, child("Bala", :son, "2008-01-01")], through)
}

test "a debt that arises from a lapsed certificate and a rejection names the certificate" {
  account = amit_and_bala(certified("2027-01-01"), each("2026-12-31", "2027-03-31"))
  expect account.people[0].to_recover == 81_000
  expect account.holdups.is_empty()
  expect lacking(account) == ["Amit: income certificate, from 2026-04-01 to 2026-12-31"]
}

test "nothing is listed as lacking before an order that isn't certified" {
  expect lacking(amit_and_bala(Event { on: date("2027-01-01") }, "2026-12-31")) is none
}

test "a reported marriage's certificate is lacking before a rejection" {
  amit = Relative {
    ..child("Amit", :son, "2003-01-01"),
    marital_changes: [became(:married, "2026-04-01", certified: false)],
    rejection: certified("2026-08-01"),
  }

  expect lacking(account_for([amit], "2026-08-31"))
    == ["Amit: marriage certificate, from 2026-04-01 to 2026-07-31"]
}

test "the pensioner's death certificate can be what's lacking before a rejection" {
  sita = Relative { ..wife(), rejection: certified("2026-08-01") }
  expect lacking(account_for([sita], "2026-08-31", ram_without_death_certificate()))
    == ["Sita: pensioner's death certificate, from 2026-03-16 to 2026-07-31"]
}

test "a document is lacking before a rejection even while someone else is ahead" {
  family = sample_family_with(relative => if relative.name == "Mohan" {
    relative.rejection = certified("2027-06-01")
  })

  expect lacking(account_for(family.relatives, "2026-08-31"))
    == ["Mohan: disability certificate, from 2026-03-16 to 2026-08-31"]
}

test "a document that two classes spell differently is lacking once" {
  var scheme = sample_scheme()
  scheme.groups[0].classes[1].papers = ["Ration Card"]
  scheme.groups[0].classes[3].papers = ["ration  card"]
  uma = Relative { ..child("Uma", :daughter, "2001-08-14"), rejection: certified("2026-10-01") }
  expect lacking(account_for([uma], "2026-12-31", scheme: scheme))
    == ["Uma: Ration Card, from 2026-03-16 to 2026-09-30"]
}

test "nothing is recovered that the pensioner's death certificate would make due" {
  sita = Relative {
    ..wife(),
    rejection: certified("2026-05-01"),
    payments: [payment(20_000, "2026-05-31")],
  }

  expect balances(account_for([sita], "2026-05-31"))
    == ["Sita 13645.16+0.00, got 20000.00, pay 0.00, recover 6354.84, doubt 0.00"]

  pensioner = ram_without_death_certificate()
  expect balances(account_for([sita], "2026-05-31", pensioner))
    == ["Sita 0.00+0.00, got 20000.00, pay 0.00, recover 6354.84, doubt 13645.16"]

  // The rejection does settle a document of her own.
  expect balances(account_for([Relative { ..sita, papers: [] }], "2026-05-31", pensioner))
    == ["Sita 0.00+0.00, got 20000.00, pay 0.00, recover 20000.00, doubt 0.00"]
}

test "until the pensioner's death is certified, one of two widows could be due the whole pension" {
  sita = Relative {
    ..wife(),
    rejection: certified("2026-05-01"),
    payments: [payment(20_000, "2026-05-31")],
  }

  expect balances(account_for([sita, wife("Gita")], "2026-05-31"))[0]
    == "Sita 6822.58+0.00, got 20000.00, pay 0.00, recover 13177.42, doubt 0.00"
  expect balances(account_for([sita, wife("Gita")], "2026-05-31", ram_without_death_certificate()))
    == [
      "Sita 0.00+0.00, got 20000.00, pay 0.00, recover 6354.84, doubt 13645.16",
      "Gita 0.00+22645.16, got 0.00, pay 0.00, recover 0.00, doubt 0.00",
    ]
}
