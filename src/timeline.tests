import time { days_between }
import ./facts {
  Disability, DisabilityCertificate, Event, IncomeCertificate, MaritalChange, MaritalEvent, Paper,
  Relation,
}
import ./samples {
  certified, date, family_of, ram, sample_family, sample_family_with, sample_scheme, timeline_lines,
}

test "a stage begins only when an award changes" {
  expect timeline_lines(sample_family())
    == ["from 2026-03-16: Uma 1/2, Sita 1/2", "from 2026-08-14: Mohan 1/2 held, Sita 1/2"]
}

test "the pension passes from a widow to her twins, and then to the mother" {
  family = sample_family_with(relative => match relative.name {
    "Sita" => relative.death = certified("2030-01-31")
    "Lav" | "Kush" => relative.birth = certified("2008-02-29")
    "Kamla" => relative.papers = [
      Paper {
        name: "dependency certificate",
        valid: Period { from: none, until: date("2035-12-31") },
      },
    ]
    else => relative.rejection = certified("2026-01-01")
  })

  expect timeline_lines(family) == [
    "from 2026-03-16: Sita 1",
    "from 2030-02-01: Lav 1/2, Kush 1/2",
    "from 2033-03-01: Kamla 1",
    "from 2036-01-01: Kamla 1 held",
  ]
}

test "with no relatives, there's one empty stage" {
  expect timeline_lines(family_of("")) == ["from 2026-03-16: nobody"]
}

test "each certificate, paper and marital change has its own turning points" {
  family = family_of(`
    {"name": "Uma", "relation": "daughter", "birth": {"on": "2010-01-01", "certified": true},
     "income_certificates": [
       {"monthly": 0, "valid": {"until": "2026-12-31"}},
       {"monthly": 0, "valid": {"from": "2027-02-01"}}],
     "marital_changes": [
       {"became": "married", "on": "2030-01-01", "certified": true},
       {"became": "widowed", "on": "2031-01-01", "certified": true},
       {"became": "married", "on": "2032-01-01", "certified": true}],
     "disability": {"since": "2033-01-01", "certificates": [
       {"percent": 39, "valid": {"from": "2033-02-01"}},
       {"percent": 40, "valid": {"from": "2034-01-01"}}]}},
    {"name": "Dev", "relation": "father", "death": {"on": "2030-12-31", "certified": true},
     "income_certificates": [{"monthly": 0, "valid": {}}],
     "papers": [{"name": "photo"}, {"name": "dependency certificate", "valid": {"from": "2030-06-01"}}]}
    `)
  expect timeline_lines(family) == [
    "from 2026-03-16: Uma 1",
    "from 2027-01-01: Uma 1 held",
    "from 2027-02-01: Uma 1",
    "from 2030-01-01: Dev 1 held",
    "from 2030-06-01: Dev 1",
    "from 2031-01-01: Uma 1",
    "from 2032-01-01: nobody",
    "from 2033-01-01: Uma 1 held",
    "from 2033-02-01: nobody",
    "from 2034-01-01: Uma 1",
  ]
}

test "each age limit in a scheme is a turning point" {
  var scheme = sample_scheme()
  scheme.groups[1].classes[0].under_age = 80
  family = family_of(
    `{"name": "Kamla", "relation": "mother", "birth": {"on": "1950-05-01", "certified": true}}`
  )
  expect timeline_lines(family, scheme)
    == ["from 2026-03-16: Kamla 1 held", "from 2030-05-01: nobody"]
}

test "dates beyond the calendar never arrive" {
  var scheme = sample_scheme()
  scheme.groups[0].classes[1].under_age = Int.max_value()
  family = sample_family_with(relative => if relative.name == "Sita" {
    relative.death = certified("9999-12-31")
  })

  expect timeline_lines(family, scheme) == ["from 2026-03-16: Mohan 1/2, Sita 1/2"]
}

type Offset = Int where 0 <= it <= 12

// Each of these puts one dated fact on a relative, within a fortnight of the pensioner's death.
type Fact =
  | born(Offset)
  | turns_25(Offset)
  | turns_60(Offset)
  | dies(Offset)
  | rejected(Offset)
  | marries(Offset)
  | income_for(Offset, Offset)
  | paper_for(Offset, Offset)
  | also_changes(MaritalEvent, Offset, certified: Bool)
  | also_earns(Offset, Offset, too_much: Bool)
  | also_files_papers(Offset, Offset)
  | also_assessed(Offset, Offset, too_low: Bool)
  | disabled_since(Offset)
  | disability_certified_for(Offset, Offset)

type Who = wife | son | mother | daughter

fn day_at(offset: Int) -> Date {
  date("2026-03-16").plus_days(offset) else panic("that's in 2026")
}

fn event_at(offset: Int) -> Event { Event { on: day_at(offset), certified: true } }

fn between(a: Int, b: Int) -> Period {
  Period { from: day_at(min(a, b)), until: day_at(max(a, b)) }
}

fn record(edit relative: Relative, fact: Fact) {
  match fact {
    :born(at) => {
      relative.birth = event_at(at)
      relative.death = none
    }
    :turns_25(at) => relative.birth = Event {
      on: Date { ..day_at(at), year: 2001 },
      certified: true,
    }
    :turns_60(at) => relative.birth = Event {
      on: Date { ..day_at(at), year: 1966 },
      certified: true,
    }
    :dies(at) => relative.death = event_at(
      max(at, if relative.birth is some(birth) { days_between(day_at(0), birth.on) } else { 0 })
    )
    :rejected(at) => relative.rejection = event_at(at)
    :marries(at) => relative.marital_changes = [
      MaritalChange { became: :married, on: day_at(at), certified: true },
    ]
    :income_for(a, b) =>
      relative.income_certificates = [IncomeCertificate { monthly: 0, valid: between(a, b) }]
    :paper_for(a, b) => for edit paper in relative.papers { paper.valid = between(a, b) }
    :also_changes(became, at, certified) =>
      relative.marital_changes.push(MaritalChange { became, on: day_at(at), certified })
    :also_earns(a, b, too_much) => relative.income_certificates.push(IncomeCertificate {
      monthly: if too_much { 9000 } else { 0 },
      valid: between(a, b),
    })
    :also_files_papers(a, b) => for name in ["proof of marriage", "dependency certificate"] {
      relative.papers.push(Paper { name, valid: between(a, b) })
    }
    :also_assessed(a, b, too_low) => if edit relative.disability is some(disability) {
      disability.certificates.push(DisabilityCertificate {
        percent: if too_low { 39 } else { 80 },
        valid: between(a, b),
      })
    }
    :disabled_since(at) => relative.disability = Disability { since: day_at(at) }
    :disability_certified_for(a, b) => relative.disability = Disability {
      certificates: [DisabilityCertificate { percent: 80, valid: between(a, b) }],
    }
  }
}

test "on every day, the stage in force is that day's decision" (facts: List<(Who, Fact)>) {
  var relatives = Who.all.map(who => Relative {
    name: who.name,
    relation: Relation.from_name(who.name) else panic("each is a relation"),
    other_parent: if who is :son | :daughter { "Ram" } else { none },
    birth: certified("1980-01-01"),
    income_certificates: [
      IncomeCertificate { monthly: 0, valid: Period { from: day_at(-15), until: none } },
    ],
    papers: [Paper { name: "proof of marriage" }, Paper { name: "dependency certificate" }],
  })

  pensioner = ram()
  var family = Family(pensioner, relatives)
  for (who, fact) in facts {
    relatives = family.relatives
    record(edit relatives[Int(who)], fact)

    // A fact that contradicts an earlier one can't be entered.
    family = Family(pensioner, relatives) catch e {
      expect e.mistake is :change_before_birth | :certificate_before_since | :changes_on_one_day
        | :not_a_spouses_change | :no_marriage_to_end | :certificates_start_together
        | :spouse_or_parent_not_yet_born | :change_after_death
      continue
    }
  }

  // The mother's class may get an age limit of its own.
  var scheme = sample_scheme()
  scheme.groups[1].classes[0].under_age = each(none, some(60))
  stages = timeline_of(scheme, family)
  for at in 1..stages.size {
    expect stages[at - 1].from < stages[at].from and stages[at - 1].payees != stages[at].payees
  }

  for offset in 0..15 {
    day = day_at(offset)
    stage =
      stages.last_where(each => each.from <= day) else panic("the first stage is on the first day")
    awarded = decide(scheme, family, day).findings.filter(each => not each.award.is_nothing())
    expect stage.payees == awarded.map(each => Payee { name: each.name, award: each.award })
  }
}
