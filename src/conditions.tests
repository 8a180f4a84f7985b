import ./eligibility { judge }
import ./samples { anyone, date, judged, ram_without_death_certificate }

test "an age limit ends on the birthday" {
  class = Class { ..anyone, under_age: 25 }
  born = `"birth": {"on": "2002-06-10", "certified": true}`
  expect judged(class, born, "2027-06-09") == :eligible
  expect judged(class, born, "2027-06-10") == :ineligible([:too_old])

  leap = `"birth": {"on": "2004-02-29", "certified": true}`
  expect judged(class, leap, "2029-02-28") == :eligible
  expect judged(class, leap, "2029-03-01") == :ineligible([:too_old])
}

test "a birth certificate is needed only where age or order of birth matters" {
  born = each("", `"birth": {"on": "1970-01-01"}`, `"birth": {"on": "2020-01-01"}`)
  class = each(Class { ..anyone, under_age: 25 }, Class { ..anyone, order: :eldest_first })
  expect judged(class, born, "2027-01-01") == :pending(["birth certificate"])
  expect judged(anyone, born, "2027-01-01") == :eligible
}

test "a child born after the pensioner's death qualifies from birth" {
  born = `"birth": {"on": "2026-09-01", "certified": true}`
  expect judged(anyone, born, "2026-08-31") == :ineligible([:not_yet_born])
  expect judged(anyone, born.replace("true", "false"), "2026-08-31")
    == :pending(["birth certificate"])
  expect judged(anyone, born, "2026-09-01") == :eligible
}

test "a death ends a claim from the next day, once it's certified" {
  died = `"death": {"on": "2026-09-01", "certified": true}`
  expect judged(anyone, died, "2026-09-01") == :eligible
  expect judged(anyone, died, "2026-09-02") == :ineligible([:died(date("2026-09-01"))])
  expect judged(anyone, died.replace("true", "false"), "2026-09-02")
    == :pending(["death certificate"])
}

test "a disability that's claimed waits for its certificate" {
  class = Class { ..anyone, min_disability: 40 }
  claimed = `
    "disability": {
      "since": "2027-01-01",
      "certificates": [{"percent": 40, "valid": {"from": "2027-06-01", "until": "2030-05-31"}}]
    }
    `
  expect judged(class, "", "2027-01-01") == :ineligible([:no_disability_claimed])
  expect judged(class, claimed, "2026-12-31") == :ineligible([:no_disability_claimed])
  expect judged(class, claimed, each("2027-01-01", "2030-06-01"))
    == :pending(["disability certificate"])
  expect judged(class, claimed, "2027-06-01") == :eligible
  expect judged(class, claimed.replace("40", "39"), "2027-06-01")
    == :ineligible([:disability_too_low(39)])
}

test "every claim waits for the pensioner's own death certificate" {
  pensioner = ram_without_death_certificate()
  expect judge(Relative { name: "Sita", relation: :wife }, anyone, pensioner, date("2027-01-01"))
    == :pending(["pensioner's death certificate"])
}
