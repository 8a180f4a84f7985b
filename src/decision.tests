import ./facts { Disability, DisabilityCertificate, Event, Paper }
import ./samples {
  awards, certified, child, date, family_of, family_with, sample_family, sample_family_with,
  sample_scheme,
}

test "the children of a wife who has died take her share" {
  expect awards(sample_family(), "2026-03-16") == "Uma 1/2+0, Sita 1/2+0"
}

test "a disabled son's missing certificate doesn't pass his share to his sister" {
  expect awards(sample_family(), "2026-08-14") == "Mohan 0+1/2, Sita 1/2+0"
}

test "the certificate settles it, one way or the other" {
  (percent, expected) = each((40, "Mohan 1/2+0, Sita 1/2+0"), (39, "Uma 1/2+0, Sita 1/2+0"))
  family = sample_family_with(relative => if relative.name == "Mohan" {
    relative.disability = Disability { certificates: [DisabilityCertificate { percent }] }
  })

  expect awards(family, "2026-08-14") == expected
}

test "a child who is born 300 days after the pensioner's death is paid from that day" {
  expect awards(family_with([child("Amit", :son, "2027-01-09")]), "2027-01-09") == "Amit 1+0"
}

test "a paper is found though its name has a doubled space" {
  family =
    family_of(`{"name": "Sita", "relation": "wife", "papers": [{"name": "proof of  marriage"}]}`)
  expect awards(family, "2027-01-08") == "Sita 1+0"
}

test "twins divide their mother's share, which goes to the other branch when they turn 25" {
  family = sample_family_with(relative => if relative.name == "Sita" {
    relative.death = certified("2027-01-01")
  })

  expect awards(family, "2034-06-09") == "Mohan 0+1/2, Lav 1/4+0, Kush 1/4+0"
  expect awards(family, "2034-06-10") == "Mohan 0+1"
}

test "a widow who is only said to have died keeps her children waiting" {
  family = sample_family_with(relative => if relative.name == "Sita" {
    relative.death = Event { on: date("2026-04-01") }
  })

  expect awards(family, "2026-05-01") == "Uma 1/2+0, Sita 0+1/2"
}

test "a parent is paid only when every branch is empty" {
  family = sample_family_with(relative => match relative.name {
    "Kamla" => relative.papers = [Paper { name: "dependency certificate" }]
    "Lav" => {}
    else => relative.rejection = certified("2026-03-16")
  })

  expect awards(family, "2034-06-09") == "Lav 1+0"
  expect awards(family, "2034-06-10") == "Kamla 1+0"
}

test "a scheme that pools the branches pays a widow before her stepchildren" {
  var scheme = sample_scheme()
  scheme.groups[0].branches = :pooled
  expect awards(sample_family(), "2026-03-16", scheme) == "Sita 1+0"
}

test "a child with no date of birth might be the eldest" {
  family = sample_family_with(relative => if relative.name == "Mohan" { relative.birth = none })
  expect awards(family, "2026-03-16") == "Mohan 0+1/2, Sita 1/2+0"
}

test "a date of birth with no certificate doesn't pass a child's share to a sibling" {
  // Uma's certified birth is on 2001-08-14, so these would make Mohan her twin, or her junior.
  reported = Event { on: date(each("2001-08-14", "2003-01-01")) }
  family = sample_family_with(relative => if relative.name == "Mohan" { relative.birth = reported })
  expect awards(family, "2026-03-16") == "Mohan 0+1/2, Sita 1/2+0"
}

test "nobody stands level with a child who has no date of birth" {
  var scheme = sample_scheme()
  scheme.groups[0].classes[1].under_age = none
  family = sample_family_with(relative => match relative.name {
    "Mohan" => relative.birth = none
    "Uma" => relative.birth = certified("0000-01-01")
    else => {}
  })

  expect awards(family, "2026-03-16", scheme) == "Mohan 0+1/2, Sita 1/2+0"
}

test "the pensioner's own children are a branch apart from the first relative's" {
  family = family_of(`
    {"name": "Dev", "relation": "husband", "papers": [{"name": "proof of marriage"}]},
    {"name": "Uma", "relation": "daughter", "other_parent": "Ram"}
    `)
  expect awards(family, "2026-03-16") == "Dev 1/2+0, Uma 0+1/2"
}

test "with no relatives, nothing is awarded" { expect awards(family_of(""), "2026-03-16") == "" }

test "there's no survivor's pension until the day after the death" {
  expect awards(sample_family(), each("2026-03-15", "1999-01-01")) fails TooEarly { .. }
}
