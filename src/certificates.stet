// Which of a relative's certificates and papers are in force on a day.
import time { Date }
import ./facts {
  Disability, DisabilityCertificate, IncomeCertificate, Name, Period, Relative, earliest_date,
}
import ./names { is_same_name, name_key }

// A later certificate replaces an earlier one for good, even once the later one has expired.
pub fn in_force<T: Copy>(certificates: [T], valid: pure fn(T) -> Period, on: Date) -> T? {
  started = certificates.filter(each => valid(each).first_day() <= on)
  latest = try started.max_by(each => valid(each).first_day())
  if valid(latest).covers(on) { latest } else { none }
}

pub fn is_on_file(relative: Relative, name: Name, on: Date) -> Bool {
  claim if result { has_paper(relative, name, on) }
  claim if relative.has_no_ties() and has_paper(relative, name, on) { result }

  key = name_key(name)
  relative.papers.any(paper => paper.valid.covers(on) and name_key(paper.name) == key)
    or has_certificate(relative, key, on)
}

// These have entries of their own, so a clerk needn't list them among the papers too.
fn has_certificate(relative: Relative, key: Str, on: Date) -> Bool {
  match key {
    "birth certificate" => relative.birth is some(birth) and birth.certified
    "income certificate" =>
      in_force(relative.income_certificates, each => each.valid, on) is not none
    "disability certificate" => relative.disability is some(disability)
      and in_force(disability.certificates, each => each.valid, on) is not none
    else => false
  }
}

pub spec fn is_within(day: Date, period: Period) -> Bool {
  (if period.from is some(first) { first <= day })
    and (if period.until is some(last) { day <= last })
}

// A certificate is current if it covers the day, and no other of its kind has replaced it.
pub spec fn is_current_income(
  certificate: IncomeCertificate,
  relative: Relative,
  on: Date,
) -> Bool {
  is_within(on, certificate.valid)
    and not relative.income_certificates.any(other => replaces(other.valid, certificate.valid, on))
}

pub spec fn is_current_disability(
  certificate: DisabilityCertificate,
  disability: Disability,
  on: Date,
) -> Bool {
  is_within(on, certificate.valid)
    and not disability.certificates.any(other => replaces(other.valid, certificate.valid, on))
}

// It doesn't matter whether the later one has expired.
pub spec fn replaces(later: Period, earlier: Period, on: Date) -> Bool {
  later.from is some(start) and (earlier.from else earliest_date) < start <= on
}

// It's among the relative's papers, or it's a certificate that has an entry of its own.
pub spec fn has_paper(relative: Relative, name: Name, on: Date) -> Bool {
  opaque
  kind = name_key(name)
  relative.papers.any(paper => is_within(on, paper.valid) and is_same_name(paper.name, name))
    or (kind == "birth certificate" and relative.birth is some(birth) and birth.certified)
    or (kind == "income certificate"
      and relative.income_certificates.any(each => is_current_income(each, relative, on)))
    or (kind == "disability certificate"
      and relative.disability is some(disability)
      and disability.certificates.any(each => is_current_disability(each, disability, on)))
}
