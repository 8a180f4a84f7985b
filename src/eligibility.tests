import ./samples { anyone, date, ram_without_death_certificate, verdict }

test "an age limit ends on the birthday" {
  class = Class { ..anyone, under_age: 25 }
  born = `"birth": {"on": "2002-06-10", "certified": true}`
  expect verdict(class, born, "2027-06-09") == :eligible
  expect verdict(class, born, "2027-06-10") == :ineligible([:too_old])

  leap = `"birth": {"on": "2004-02-29", "certified": true}`
  expect verdict(class, leap, "2029-02-28") == :eligible
  expect verdict(class, leap, "2029-03-01") == :ineligible([:too_old])
}

test "a birth certificate is needed only where age or order of birth matters" {
  born = each("", `"birth": {"on": "1970-01-01"}`, `"birth": {"on": "2020-01-01"}`)
  class = each(Class { ..anyone, under_age: 25 }, Class { ..anyone, order: :eldest_first })
  expect verdict(class, born, "2027-01-01") == :pending(["birth certificate"])
  expect verdict(anyone, born, "2027-01-01") == :eligible
}

test "a child born after the pensioner's death qualifies from birth" {
  born = `"birth": {"on": "2026-09-01", "certified": true}`
  expect verdict(anyone, born, "2026-08-31") == :ineligible([:not_yet_born])
  expect verdict(anyone, born.replace("true", "false"), "2026-08-31")
    == :pending(["birth certificate"])
  expect verdict(anyone, born, "2026-09-01") == :eligible
}

test "a death ends a claim from the next day, once it's certified" {
  died = `"death": {"on": "2026-09-01", "certified": true}`
  expect verdict(anyone, died, "2026-09-01") == :eligible
  expect verdict(anyone, died, "2026-09-02") == :ineligible([:died(date("2026-09-01"))])
  expect verdict(anyone, died.replace("true", "false"), "2026-09-02")
    == :pending(["death certificate"])
}

test "a certified rejection settles a claim that lacks documents" {
  class = Class { ..anyone, papers: ["affidavit"] }
  order = `"rejection": {"on": "2026-09-01", "certified": true}`
  rejected = Verdict.ineligible([:rejected(date("2026-09-01"))])
  expect verdict(class, order, each("2026-08-31", "2026-09-01")) == rejected
  expect verdict(anyone, order, "2026-08-31") == :eligible
  expect verdict(anyone, order, "2026-09-01") == rejected
  expect verdict(class, order.replace("true", "false"), "2026-08-31") == :pending(["affidavit"])
  expect verdict(class, order.replace("true", "false"), "2026-09-01")
    == :pending(["rejection order", "affidavit"])
}

test "income is judged by the latest certificate, while that's valid" {
  class = Class { ..anyone, income_below: 9000 }
  incomes = `
    "income_certificates": [
      {"monthly": 9000, "valid": {"from": "2028-01-01", "until": "2028-12-31"}},
      {"monthly": 8999.99, "valid": {"from": "2027-01-01"}}
    ]
    `
  expect verdict(class, incomes, "2026-12-31") == :pending(["income certificate"])
  expect verdict(class, incomes, each("2027-01-01", "2027-12-31")) == :eligible
  expect verdict(class, incomes, each("2028-01-01", "2028-12-31"))
    == :ineligible([:income_too_high(9000)])
  expect verdict(class, incomes, "2029-01-01") == :pending(["income certificate"])
}

test "a disability that's claimed waits for its certificate" {
  class = Class { ..anyone, min_disability: 40 }
  claimed = `
    "disability": {
      "since": "2027-01-01",
      "certificates": [{"percent": 40, "valid": {"from": "2027-06-01", "until": "2030-05-31"}}]
    }
    `
  expect verdict(class, "", "2027-01-01") == :ineligible([:no_disability_claimed])
  expect verdict(class, claimed, "2026-12-31") == :ineligible([:no_disability_claimed])
  expect verdict(class, claimed, each("2027-01-01", "2030-06-01"))
    == :pending(["disability certificate"])
  expect verdict(class, claimed, "2027-06-01") == :eligible
  expect verdict(class, claimed.replace("40", "39"), "2027-06-01")
    == :ineligible([:disability_too_low(39)])
}

test "a paper is found by its name in any case, while it's valid" {
  class = Class { ..anyone, papers: ["Affidavit"] }
  papers = `"papers": [{"name": "photo"}, {"name": "affidavit", "valid": {"until": "2027-01-01"}}]`
  expect verdict(class, papers, "2027-01-01") == :eligible
  expect verdict(class, papers, "2027-01-02") == :pending(["Affidavit"])
}

test "an income or disability certificate meets a paper of that name while it's in force" {
  certificates = `
    "income_certificates": [
      {"monthly": 0, "valid": {"from": "2026-01-01"}},
      {"monthly": 99000, "valid": {"from": "2027-01-01", "until": "2027-12-31"}}],
    "disability": {"certificates": [
      {"percent": 80, "valid": {"from": "2026-01-01"}},
      {"percent": 0, "valid": {"from": "2027-01-01", "until": "2027-12-31"}}]}
    `
  name = each("Income Certificate", "disability certificate")
  class = Class { ..anyone, papers: [name] }
  expect verdict(class, certificates, "2027-12-31") == :eligible
  expect verdict(class, certificates, each("2025-12-31", "2028-01-01")) == :pending([name])
  expect verdict(class, "", "2027-12-31") == :pending([name])
  expect verdict(class, `"papers": [{"name": "` + name + `"}]`, "2027-12-31") == :eligible
}

test "every claim waits for the pensioner's own death certificate" {
  pensioner = ram_without_death_certificate()
  expect judge(Relative { name: "Sita", relation: :wife }, anyone, pensioner, date("2027-01-01"))
    == :pending(["pensioner's death certificate"])
}
