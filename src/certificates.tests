import ./mistakes { InvalidFamily }
import ./samples { anyone, awards, child, date, family_with, judged }
import ./scheme { Class }

test "income is judged by the latest certificate, while that's valid" {
  class = Class { ..anyone, income_below: 9000 }
  incomes = `
    "income_certificates": [
      {"monthly": 9000, "valid": {"from": "2028-01-01", "until": "2028-12-31"}},
      {"monthly": 8999.99, "valid": {"from": "2027-01-01"}}
    ]
    `
  expect judged(class, incomes, "2026-12-31") == :pending(["income certificate"])
  expect judged(class, incomes, each("2027-01-01", "2027-12-31")) == :eligible
  expect judged(class, incomes, each("2028-01-01", "2028-12-31"))
    == :ineligible([:income_too_high(9000)])
  expect judged(class, incomes, "2029-01-01") == :pending(["income certificate"])
}

test "a paper is found by its name in any case, while it's valid" {
  class = Class { ..anyone, papers: ["Affidavit"] }
  papers = `"papers": [{"name": "photo"}, {"name": "affidavit", "valid": {"until": "2027-01-01"}}]`
  expect judged(class, papers, "2027-01-01") == :eligible
  expect judged(class, papers, "2027-01-02") == :pending(["Affidavit"])
}

test "an income or disability certificate meets a paper of that name while it's in force" {
  certificates = `
    "income_certificates": [
      {"monthly": 0, "valid": {"from": "2026-01-01"}},
      {"monthly": 99000, "valid": {"from": "2027-01-01", "until": "2027-12-31"}}],
    "disability": {"certificates": [
      {"percent": 80, "valid": {"from": "2026-01-01"}},
      {"percent": 0, "valid": {"from": "2027-01-01", "until": "2027-12-31"}}]}
    `
  name = each("Income Certificate", "disability certificate")
  class = Class { ..anyone, papers: [name] }
  expect judged(class, certificates, "2027-12-31") == :eligible
  expect judged(class, certificates, each("2025-12-31", "2028-01-01")) == :pending([name])
  expect judged(class, "", "2027-12-31") == :pending([name])
  expect judged(class, `"papers": [{"name": "` + name + `"}]`, "2027-12-31") == :eligible
}

test "a certificate with no from is replaced by one that starts after it ends" {
  var son = child("Amit", :son, "2003-01-01")
  valid = Period { from: none, until: date("2026-02-28") }
  son.income_certificates.push(IncomeCertificate { monthly: 20_000, valid })
  expect awards(family_with([son]), "2027-01-08") == "Amit 1+0"
}

test "a person's only disability certificate needs no dates" {
  var son = child("Amit", :son, "1990-01-01")
  son.disability = Disability { certificates: [DisabilityCertificate { percent: 60 }] }
  expect awards(family_with([son]), "2027-01-08") == "Amit 1+0"
}

test "a certificate with no from is refused if it might be the later one" {
  var son = child("Amit", :son, "2003-01-01")
  valid = Period { from: none, until: date(each("2027-12-31", "2026-03-01")) }
  son.income_certificates.push(IncomeCertificate { monthly: 20_000, valid })
  expect family_with([son]) fails InvalidFamily {
    name: "Amit",
    mistake: :certificate_without_from,
    ..,
  }
}

test "an undated certificate is refused beside one that has expired" {
  expired = DisabilityCertificate {
    percent: 60,
    valid: Period { from: date("2021-07-01"), until: date("2026-06-30") },
  }

  var son = child("Amit", :son, "1990-01-01")
  son.disability = Disability { certificates: [expired, DisabilityCertificate { percent: 60 }] }
  expect family_with([son]) fails InvalidFamily {
    name: "Amit",
    mistake: :certificate_without_from,
    ..,
  }
}
