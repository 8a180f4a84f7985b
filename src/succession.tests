import ./decision { decide }
import ./facts { Disability, Event, MaritalChange, Paper, Relative }
import ./family { Family }
import ./samples {
  certified, child, date, family_of, family_with, sample_family, sample_family_with, sample_scheme,
  wife,
}
import ./scheme { Class, Group, Scheme }

fn position(decision: Decision, name: Str) -> Size {
  decision.findings.find_where(finding => finding.name == name)
    else panic("nobody is called {name}")
}

fn decided(family: Family, on: Str) -> Decision { decide(sample_scheme(), family, date(on)) }

fn gainers(decision: Decision, name: Str) -> Text {
  next_in_line(decision, position(decision, name))
    .map(payee => "{payee.name} {payee.award.paid}+{payee.award.held}")
    .join(", ")
}

fn holdups(decision: Decision) -> Text {
  List
    .filled_by(decision.findings.size, person => person)
    .filter(person => not holdups_of(decision, person).is_empty())
    .map(person => "{decision.findings[person].name}: {holdups_of(decision, person).join(", ")}")
    .join("; ")
}

test "a child waits behind their own branch, and a parent behind every branch" {
  decision = decided(sample_family(), "2027-01-08")
  ahead =
    decision.findings.map(finding => ahead_of(decision, position(decision, finding.name)).join(" "))
  expect ahead == ["", "", "", "Mohan", "", "Sita", "Sita", "Mohan Uma Sita Lav Kush"]
}

test "those who are next in line are found for a recipient and for a pending claim" {
  decision = decided(sample_family(), "2027-01-08")
  expect gainers(decision, "Sita") == "Lav 1/4+0, Kush 1/4+0"
  expect gainers(decision, "Mohan") == "Uma 1/2+0"
  expect gainers(decision, "Uma") == ""
}

test "the other branches are next in line to the last of a branch" {
  expect gainers(decided(sample_family(), "2040-01-01"), "Sita") == "Mohan 0+1"
}

test "a document holds up the decision only if it could change who is paid" {
  expect holdups(decided(sample_family(), "2026-04-01")) == ""
  expect holdups(decided(sample_family(), "2027-01-08")) == "Mohan: disability certificate"
}

test "a pending claim that waits only behind another pending claim is asked for too" {
  family =
    sample_family_with(relative => if relative.name == "Uma" { relative.income_certificates = [] })
  expect holdups(decided(family, "2027-01-08"))
    == "Mohan: disability certificate; Uma: income certificate"
}

test "a claim to a better class holds nothing up if the share is hers either way" {
  family = sample_family_with(relative => match relative.name {
    "Mohan" => relative.rejection = certified("2026-04-01")
    "Uma" => relative.disability = Disability {}
    else => {}
  })

  expect holdups(decided(family, "2027-01-08")) == ""
}

test "a document for a later class holds nothing up if someone is eligible in an earlier one" {
  family = sample_family_with(relative => match relative.name {
    "Sita" => relative.death = certified("2026-04-01")
    "Lav" => {
      relative.marital_changes = [MaritalChange { became: :married, on: date("2026-12-01") }]
      relative.disability = Disability {}
    }
    else => {}
  })

  // Kush is under 25, so Lav's disability certificate would gain him nothing.
  expect holdups(decided(family, "2027-01-08"))
    == "Mohan: disability certificate; Lav: marriage certificate"
}

test "someone with a held share isn't asked about a class that gives no more than they have" {
  any_wife = Class { name: "any wife", relations: [:wife], order: :together }
  scheme = Scheme {
    name: "Disabled wives first",
    groups: [
      Group { branches: :pooled, classes: [Class { ..any_wife, min_disability: 40 }] },
      Group {
        branches: :separate,
        classes: [Class { ..any_wife, papers: ["affidavit"] }, any_wife],
      },
    ],
  }

  family = family_of(
    `{"name": "Sita", "relation": "wife", "disability": {}}, {"name": "Gita", "relation": "wife"}`
  )

  // Sita has her branch's half, with or without the affidavit. Gita waits behind her either way.
  expect holdups(decide(scheme, family, date("2027-01-08")))
    == "Sita: disability certificate; Gita: affidavit"
}

test "a certificate that's also listed as a paper is asked for once, and only if it's missing" {
  var scheme = sample_scheme()
  scheme.groups[0].classes[1].papers = ["Birth certificate", "income certificate"]
  var bala = child("Bala", :son, "2008-01-01")
  documented = decide(scheme, family_with([bala]), date("2027-01-08"))
  expect "{documented.findings[0].award.paid}" == "1"

  bala.birth = Event { on: date("2008-01-01") }
  waiting = decide(scheme, family_with([bala]), date("2027-01-08"))
  expect "{waiting.findings[0].award.held}" == "1"
  expect waiting.findings[0].assessments[0].verdict == :pending(["birth certificate"])
  expect holdups(waiting) == "Bala: birth certificate"
}

test "a paper is asked for once, however often and in whatever case the scheme lists it" {
  var scheme = sample_scheme()
  scheme.groups[0].classes[1].papers = ["Affidavit", "affidavit", "Affidavit"]
  scheme.groups[0].classes[3].papers = ["AFFIDAVIT", "photo"]
  decision =
    decide(scheme, family_with([child("Uma", :daughter, "2008-01-01")]), date("2027-01-08"))
  expect decision.findings[0].assessments[0].verdict == :pending(["Affidavit"])
  expect holdups(decision) == "Uma: Affidavit, photo"
}

test "a class that lists the pensioner's death certificate needs it among the relative's papers" {
  var scheme = sample_scheme()
  scheme.groups[0].classes[0].papers = ["pensioner's death certificate"]
  waiting = decide(scheme, family_with([wife()]), date("2027-01-08"))
  expect "{waiting.findings[0].award.held}" == "1"
  expect holdups(waiting) == "Sita: pensioner's death certificate"

  sita = Relative { ..wife(), papers: [Paper { name: "pensioner's death certificate" }] }
  documented = decide(scheme, family_with([sita]), date("2027-01-08"))
  expect "{documented.findings[0].award.paid}" == "1"
}
