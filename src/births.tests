import ./family { Family }
import ./mistakes { InvalidFamily }
import ./samples { certified, child, date, family_with, sample_family, sample_family_with }

test "a child who was born more than 300 days after a parent's death is refused" {
  var amit = child("Amit", each(:son, :daughter), "2027-01-10")
  if each(false, true) { amit.birth = Event { on: date("2027-01-10") } }
  expect family_with([amit]) fails InvalidFamily {
    name: "Amit",
    mistake: :child_too_late_for_pensioner,
    ..,
  }

  death = Event { on: date("2005-01-01"), certified: each(true, false) }
  gita = Relative { name: "Gita", relation: :wife, death }
  amit.other_parent = "Gita"
  amit.birth = certified(each("2009-01-01", "2005-10-29"))
  expect family_with([amit, gita]) fails InvalidFamily {
    name: "Amit",
    mistake: :child_too_late_for_other_parent,
    ..,
  }

  amit.birth = certified("2005-10-28")
  expect family_with([amit, gita]).relatives.size == 2
}

fn sample_with_birth(name: Str, birth: Event) -> Family {
  sample_family_with(relative => if relative.name == name { relative.birth = birth })
}

test "a widow or a mother can't be born after the pensioner's death" {
  (name, day) = each(("Sita", "2072-01-01"), ("Kamla", "2026-03-16"))
  birth = Event { on: date(day), certified: each(true, false) }
  expect sample_with_birth(name, birth) fails InvalidFamily(refusal) and refusal.name == name
}

test "a mother can't be born on the same day as her sons" {
  birth = Event { on: date("2009-06-10"), certified: each(true, false) }
  expect sample_with_birth("Sita", birth) fails InvalidFamily { name: "Lav", .. }
}

test "a parent who is born after the death is the one named, even if listed after their child" {
  parent = Relative {
    name: "X",
    relation: each(:wife, :husband, :partner),
    birth: certified("2072-01-01"),
  }

  lav = Relative { ..child("Lav", :son, "2009-06-10"), other_parent: "X" }
  expect family_with([lav, parent]) fails InvalidFamily {
    name: "X",
    mistake: :spouse_or_parent_not_yet_born,
    ..,
  }
}

test "births that could all be right are accepted" {
  expect sample_with_birth("Sita", certified(each("1972-01-01", "2009-06-09"))).relatives.size == 8
  expect sample_with_birth("Kamla", certified("2026-03-15")).relatives.size == 8

  family = sample_family()
  dev = Relative { name: "Dev", relation: :brother, birth: certified("2026-06-01") }
  expect Family(family.pensioner, family.relatives + [dev]).relatives.size == 9
}
