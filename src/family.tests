import ./facts { Payment }
import ./samples { certified, date, family_of, sample_family_with }

const sita = `{"name": "Sita", "relation": "wife"}, `

test "a child is in the other parent's branch, however that name is typed" {
  family = family_of(
    sita + `
      {"name": "Arun", "relation": "son", "other_parent": " SITA "},
      {"name": "Gita", "relation": "partner"},
      {"name": "Uma", "relation": "daughter", "other_parent": "Gita"},
      {"name": "Dev", "relation": "son", "other_parent": "Ram"},
      {"name": "Kamla", "relation": "mother"}
      `
  )
  expect family.relatives.map(relative => family.branch_head(relative)) == [0, 0, 2, 2, none, none]
}

test "other_parent can be left out only if there's no branch to choose" {
  arun = `{"name": "Arun", "relation": "son"}`
  expect family_of(arun).relatives.size == 1

  head = sita.replace("wife", each("wife", "husband", "partner"))
  expect family_of(head + arun) fails InvalidFamily { name: "Arun", mistake: :no_other_parent, .. }
}

table Refused        | fields: Str                                    | mistake: Mistake {
  misspelled_parent  | `"relation": "son", "other_parent": "Seeta"`   | :unknown_other_parent
  own_parent         | `"relation": "son", "other_parent": "X"`       | :unknown_other_parent
  sister_with_parent | `"relation": "sister", "other_parent": "Sita"` | :not_a_child
  died_first         | `"relation": "father", "birth": {"on": "1950-01-02"}, "death": {"on": "1950-01-01"}` | :death_before_birth
  married_first      | `"relation": "brother", "birth": {"on": "2010-01-01"}, "marital_changes": [{"became": "married", "on": "2001-01-01", "certified": true}]` | :change_before_birth
  certified_first    | `"relation": "brother", "disability": {"since": "2030-07-01", "certificates": [{"percent": 80, "valid": {"from": "2020-01-01"}}]}` | :certificate_before_since
  expired_first      | `"relation": "brother", "disability": {"since": "2030-07-01", "certificates": [{"percent": 80, "valid": {"until": "2030-06-30"}}]}` | :certificate_before_since
  one_day            | `"relation": "sister", "marital_changes": [{"became": "married", "on": "2020-01-01"}, {"became": "divorced", "on": "2020-01-01"}]` | :changes_on_one_day
  own_wedding        | `"relation": "wife", "marital_changes": [{"became": "married", "on": "1990-01-01"}]` | :not_a_spouses_change
  late_divorce       | `"relation": "wife", "marital_changes": [{"became": "divorced", "on": "2026-03-16"}]` | :not_a_spouses_change
  husbands_wedding   | `"relation": "husband", "marital_changes": [{"became": "married", "on": "2026-03-15"}]` | :not_a_spouses_change
  widowed_first      | `"relation": "wife", "marital_changes": [{"became": "widowed", "on": "2026-03-16"}]` | :not_a_spouses_change
  two_incomes        | `"relation": "father", "income_certificates": [{"monthly": 1, "valid": {}}, {"monthly": 2, "valid": {}}]` | :certificate_without_from
  two_percents       | `"relation": "father", "disability": {"certificates": [{"percent": 1}, {"percent": 80}]}` | :certificate_without_from
  tied_incomes       | `"relation": "father", "income_certificates": [{"monthly": 1, "valid": {"from": "2026-01-01"}}, {"monthly": 2, "valid": {"from": "2026-01-01"}}]` | :certificates_start_together
  tied_percents      | `"relation": "father", "disability": {"certificates": [{"percent": 1, "valid": {"from": "2026-01-01"}}, {"percent": 80, "valid": {"from": "2026-01-01"}}]}` | :certificates_start_together
}

test "entries that contradict each other are refused" {
  case = each(Refused.all)
  expect family_of(sita + `{"name": "X", ` + case.fields + "}") fails InvalidFamily(refusal)
    and refusal == InvalidFamily { name: "X", mistake: case.mistake }
}

test "entries that only come close to contradicting each other are accepted" {
  fields = each(
    `"relation": "son", "birth": {"on": "2026-04-01"}, "death": {"on": "2026-04-01"}`,
    `"relation": "son", "birth": {"on": "2001-01-01"}, "marital_changes": [{"became": "married", "on": "2001-01-01"}]`,
    `"relation": "son", "disability": {"since": "2020-01-01", "certificates": [{"percent": 40}]}`,
    `"relation": "son", "disability": {"since": "2020-01-01", "certificates": [{"percent": 80, "valid": {"from": "2020-01-01"}}]}`,
    `"relation": "son", "disability": {"since": "2020-01-01", "certificates": [{"percent": 80, "valid": {"until": "2020-01-01"}}]}`,
    `"relation": "wife", "marital_changes": [{"became": "divorced", "on": "2026-03-15"}]`,
    `"relation": "husband", "marital_changes": [{"became": "married", "on": "2026-03-16"}]`,
    `"relation": "brother", "birth": {"on": "2027-01-10"}`,
    `"relation": "partner", "marital_changes": [{"became": "married", "on": "1990-01-01"}]`,
    `"relation": "father", "income_certificates": [{"monthly": 1, "valid": {"until": "2025-12-31"}}, {"monthly": 2, "valid": {"from": "2026-01-01"}}]`,
    `"relation": "sister", "papers": [{"name": "a", "valid": {"from": "2026-01-01", "until": "2026-01-01"}}]`,
  )
  expect family_of(`{"name": "X", ` + fields + "}").relatives.size == 1
}

// The sample family, with Sita born on this day, and with one more slip.
fn with_two_slips(sitas_birth: Str, slip: fn(edit Relative)) -> Family {
  sample_family_with(relative => {
    if relative.name == "Sita" { relative.birth = certified(sitas_birth) }
    slip(edit relative)
  })
}

test "a file with two mistakes is refused for just one" {
  expect with_two_slips("2072-01-01", relative => if relative.name == "Sita" {
    relative.death = certified("2030-01-01")
  }) fails InvalidFamily { name: "Sita", mistake: :death_before_birth, .. }

  expect with_two_slips("2072-01-01", relative => if relative.name == "Kamla" {
    relative.payments = [Payment { amount: -1, through: date("2026-08-31") }]
  }) fails InvalidFamily { name: "Kamla", mistake: :returned_too_much, .. }

  expect with_two_slips("2072-01-01", relative => if relative.name == "Uma" {
    relative.birth = certified("2011-08-14")
  }) fails InvalidFamily { name: "Uma", mistake: :child_too_late_for_other_parent, .. }

  expect with_two_slips("2009-06-10", relative => if relative.name == "Kamla" {
    relative.birth = certified("2026-03-16")
  }) fails InvalidFamily { name: "Kamla", mistake: :spouse_or_parent_not_yet_born, .. }
}

test "nobody is entered twice" {
  name = each("sita", "Ram")
  expect family_of(sita + `{"relation": "wife", "name": "` + name + `"}`) fails InvalidFamily {
    mistake: :repeated_name,
    ..,
  }
}

test "a doubled space doesn't make one widow two" {
  widow = `{"name": "Sita Devi", "relation": "wife"}`
  expect family_of(widow + ", " + widow.replace("Sita ", "Sita  ")) fails InvalidFamily {
    name: "Sita  Devi",
    mistake: :repeated_name,
    ..,
  }
}

test "a value that makes no sense is refused" {
  field = each(
    `"deth": {"on": "2026-04-01"}`,
    `"birth": {"on": "2001-02-29"}`,
    `"disability": {"certificates": [{"percent": 101}]}`,
    `"income_certificates": [{"monthly": -1, "valid": {}}]`,
    `"papers": [{"name": " "}]`,
    `"papers": [{"name": "a\nb"}]`,
    `"papers": [{"name": "a", "valid": {"from": "2026-01-02", "until": "2026-01-01"}}]`,
  )
  expect family_of(`{"name": "X", "relation": "son", ` + field + "}") fails json.Error { .. }
}

test "a name in an Indian script may have joiners in it" {
  expect family_of(`{"name": "लक्\u200dष्\u200cमी", "relation": "wife"}`).relatives.size == 1
}

fn father_paid(amounts: [Str]) -> Family {
  payments = amounts.map(amount => `{"amount": ` + amount + `, "through": "2026-05-31"}`)
  family_of(`{"name": "X", "relation": "father", "payments": [` + payments.join(", ") + "]}")
}

test "money can be returned, in any order, but no more than was paid" {
  expect father_paid(["-9000", "22645.16"]).relatives[0].paise_received() == 1_364_516
  expect father_paid(["-0.01", "0.01"]).relatives[0].paise_received() == 0
  expect father_paid(["5", "-5.01"]) fails InvalidFamily {
    name: "X",
    mistake: :returned_too_much,
    ..,
  }

  expect father_paid(["0.001"]) fails json.Error { path: "relatives[0].payments[0].amount", .. }
}

test "the largest payments are added without overflow" {
  (paid, returned) = ("92233720368547758.07", "-92233720368547758.07")
  expect father_paid([paid, paid, returned, returned]).relatives[0].paise_received() == 0
  expect father_paid([returned, returned]) fails InvalidFamily { mistake: :returned_too_much, .. }
}
