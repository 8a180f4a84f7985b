import ./facts { MaritalEvent, Relation }
import ./samples { date, family_of, ram, ram_without_death_certificate }
import ./scheme { MaritalStatuses }

const anyone = Class { name: "anyone", relations: [:wife, :daughter], order: :together }

// Judges a relative who has these fields in JSON.
fn verdict(class: Class, fields: Str, on: Str, relation: Str = "daughter") -> Verdict {
  entry =
    `{"name": "X", "relation": "` + relation + `"` + (if fields.is_empty() { "" } else { ", " })
  family = family_of(entry + fields + "}")
  judge(family.relatives[0], class, family.pensioner, date(on))
}

test "an age limit ends on the birthday" {
  class = Class { ..anyone, under_age: 25 }
  born = `"birth": {"on": "2002-06-10", "certified": true}`
  expect verdict(class, born, "2027-06-09") == :eligible
  expect verdict(class, born, "2027-06-10") == :ineligible([:too_old])

  leap = `"birth": {"on": "2004-02-29", "certified": true}`
  expect verdict(class, leap, "2029-02-28") == :eligible
  expect verdict(class, leap, "2029-03-01") == :ineligible([:too_old])
}

test "a birth certificate is needed only where age or order of birth matters" {
  born = each("", `"birth": {"on": "1970-01-01"}`, `"birth": {"on": "2020-01-01"}`)
  class = each(Class { ..anyone, under_age: 25 }, Class { ..anyone, order: :eldest_first })
  expect verdict(class, born, "2027-01-01") == :pending(["birth certificate"])
  expect verdict(anyone, born, "2027-01-01") == :eligible
}

test "a child born after the pensioner's death qualifies from birth" {
  born = `"birth": {"on": "2026-09-01", "certified": true}`
  expect verdict(anyone, born, "2026-08-31") == :ineligible([:not_yet_born])
  expect verdict(anyone, born.replace("true", "false"), "2026-08-31")
    == :pending(["birth certificate"])
  expect verdict(anyone, born, "2026-09-01") == :eligible
}

test "a death ends a claim from the next day, once it's certified" {
  died = `"death": {"on": "2026-09-01", "certified": true}`
  expect verdict(anyone, died, "2026-09-01") == :eligible
  expect verdict(anyone, died, "2026-09-02") == :ineligible([:died(date("2026-09-01"))])
  expect verdict(anyone, died.replace("true", "false"), "2026-09-02")
    == :pending(["death certificate"])
}

test "a certified rejection settles a claim that lacks documents" {
  class = Class { ..anyone, papers: ["affidavit"] }
  order = `"rejection": {"on": "2026-09-01", "certified": true}`
  rejected = Verdict.ineligible([:rejected(date("2026-09-01"))])
  expect verdict(class, order, each("2026-08-31", "2026-09-01")) == rejected
  expect verdict(anyone, order, "2026-08-31") == :eligible
  expect verdict(anyone, order, "2026-09-01") == rejected
  expect verdict(class, order.replace("true", "false"), "2026-08-31") == :pending(["affidavit"])
  expect verdict(class, order.replace("true", "false"), "2026-09-01")
    == :pending(["rejection order", "affidavit"])
}

test "a spouse's remarriage is final, and anyone else's latest change counts" {
  class = Class { ..anyone, marital_statuses: [:unmarried, :widowed] }
  changes = `
    "marital_changes": [
      {"became": "widowed", "on": "2030-01-01", "certified": true},
      {"became": "married", "on": "2028-01-01", "certified": true}
    ]
    `
  married = Verdict.ineligible([:marital_status(:married)])
  relation = each("daughter", "partner", "wife", "husband")
  expect verdict(class, changes, "2027-12-31", relation) == :eligible
  expect verdict(class, changes, "2028-01-01", relation) == married
  expect verdict(class, changes, "2030-01-01", relation)
    == if relation is "wife" | "husband" { married } else { :eligible }
  expect verdict(class, changes.replace("true", "false"), "2028-01-01", relation)
    == :pending(["marriage certificate"])
}

test "both a former spouse's divorce and their remarriage count" {
  changes = `
    "marital_changes": [
      {"became": "divorced", "on": "2010-01-01", "certified": true},
      {"became": "married", "on": "2028-01-01", "certified": true},
      {"became": "divorced", "on": "2030-01-01", "certified": true}
    ]
    `
  relation = each("wife", "husband")
  remarried = each("2028-01-01", "2030-01-01")
  until_remarriage = Class { ..anyone, marital_statuses: [:widowed, :divorced] }
  expect verdict(until_remarriage, changes, "2027-12-31", relation) == :eligible
  expect verdict(until_remarriage, changes, remarried, relation)
    == :ineligible([:marital_status(:married)])

  reported = changes.replace(`"2028-01-01", "certified": true`, `"2028-01-01"`)
  expect verdict(until_remarriage, reported, remarried, relation)
    == :pending(["marriage certificate"])

  unless_divorced = Class { ..anyone, marital_statuses: [:widowed, :married] }
  expect verdict(unless_divorced, each(changes, reported), remarried, relation)
    == :ineligible([:marital_status(:divorced)])
}

// Each way in which the reported changes could prove true or false. In the first, all are false.
fn ways_to_settle(changes: [MaritalChange]) -> List<List<MaritalChange>> {
  var ways: List<List<MaritalChange>> = [[]]
  for change in changes {
    upheld = ways.map(way => way + [MaritalChange { ..change, certified: true }])
    ways = if change.certified { upheld } else { ways + upheld }
  }

  ways
}

test "marital status rules someone out exactly when it would however their reports are settled" (
  relation: Relation,
  allowed: MaritalStatuses,
  history: [(MaritalEvent, Bool); 4],
) {
  class = Class { ..anyone, marital_statuses: allowed }
  pensioner = ram()
  changes = List.filled_by(4, i => MaritalChange {
    became: history[i].0,
    on: date("203{i}-01-01"),
    certified: history[i].1,
  })

  relative = Relative { name: "X", relation, marital_changes: changes.reversed() }
  on = date("203{each(0..4)}-01-01")
  settled = ways_to_settle(changes)
    .map(way => judge(Relative { ..relative, marital_changes: way }, class, pensioner, on))

  actual = judge(relative, class, pensioner, on)
  if settled.has(:eligible) {
    expect actual is not :ineligible(_)
  } else {
    expect actual == settled[0]
  }

  if actual is :eligible { expect settled.all(other => other is :eligible) }
}

test "until a change is entered, a spouse is widowed, a parent married and anyone else unmarried" {
  (relation, status) = each(
    (each("wife", "husband"), MaritalStatus.widowed),
    (each("mother", "father"), :married),
    (each("partner", "son", "daughter", "brother", "sister"), :unmarried),
  )
  asked = each(MaritalStatus.all)
  expect verdict(Class { ..anyone, marital_statuses: [asked] }, "", "2027-01-01", relation)
    == if asked == status { :eligible } else { :ineligible([:marital_status(status)]) }
}

test "income is judged by the latest certificate, while that's valid" {
  class = Class { ..anyone, income_below: 9000 }
  incomes = `
    "income_certificates": [
      {"monthly": 9000, "valid": {"from": "2028-01-01", "until": "2028-12-31"}},
      {"monthly": 8999.99, "valid": {"from": "2027-01-01"}}
    ]
    `
  expect verdict(class, incomes, "2026-12-31") == :pending(["income certificate"])
  expect verdict(class, incomes, each("2027-01-01", "2027-12-31")) == :eligible
  expect verdict(class, incomes, each("2028-01-01", "2028-12-31"))
    == :ineligible([:income_too_high(9000)])
  expect verdict(class, incomes, "2029-01-01") == :pending(["income certificate"])
}

test "a disability that's claimed waits for its certificate" {
  class = Class { ..anyone, min_disability: 40 }
  claimed = `
    "disability": {
      "since": "2027-01-01",
      "certificates": [{"percent": 40, "valid": {"from": "2027-06-01", "until": "2030-05-31"}}]
    }
    `
  expect verdict(class, "", "2027-01-01") == :ineligible([:no_disability_claimed])
  expect verdict(class, claimed, "2026-12-31") == :ineligible([:no_disability_claimed])
  expect verdict(class, claimed, each("2027-01-01", "2030-06-01"))
    == :pending(["disability certificate"])
  expect verdict(class, claimed, "2027-06-01") == :eligible
  expect verdict(class, claimed.replace("40", "39"), "2027-06-01")
    == :ineligible([:disability_too_low(39)])
}

test "a paper is found by its name in any case, while it's valid" {
  class = Class { ..anyone, papers: ["Affidavit"] }
  papers = `"papers": [{"name": "photo"}, {"name": "affidavit", "valid": {"until": "2027-01-01"}}]`
  expect verdict(class, papers, "2027-01-01") == :eligible
  expect verdict(class, papers, "2027-01-02") == :pending(["Affidavit"])
}

test "an income or disability certificate meets a paper of that name while it's in force" {
  certificates = `
    "income_certificates": [
      {"monthly": 0, "valid": {"from": "2026-01-01"}},
      {"monthly": 99000, "valid": {"from": "2027-01-01", "until": "2027-12-31"}}],
    "disability": {"certificates": [
      {"percent": 80, "valid": {"from": "2026-01-01"}},
      {"percent": 0, "valid": {"from": "2027-01-01", "until": "2027-12-31"}}]}
    `
  name = each("Income Certificate", "disability certificate")
  class = Class { ..anyone, papers: [name] }
  expect verdict(class, certificates, "2027-12-31") == :eligible
  expect verdict(class, certificates, each("2025-12-31", "2028-01-01")) == :pending([name])
  expect verdict(class, "", "2027-12-31") == :pending([name])
  expect verdict(class, `"papers": [{"name": "` + name + `"}]`, "2027-12-31") == :eligible
}

test "every claim waits for the pensioner's own death certificate" {
  pensioner = ram_without_death_certificate()
  expect judge(Relative { name: "Sita", relation: :wife }, anyone, pensioner, date("2027-01-01"))
    == :pending(["pensioner's death certificate"])
}
