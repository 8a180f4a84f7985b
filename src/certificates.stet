// Which of a relative's certificates and papers are in force on a day, and which dates would leave
// that unclear.
import time { Date }
import ./facts {
  Disability, DisabilityCertificate, IncomeCertificate, Name, Period, Relative, earliest_date,
}
import ./mistakes { Mistake }
import ./names { is_same_name, name_key }

// A later certificate replaces an earlier one for good, even once the later one has expired.
pub fn in_force<T: Copy>(certificates: [T], valid: pure fn(T) -> Period, on: Date) -> T? {
  started = certificates.filter(each => valid(each).first_day() <= on)
  latest = try started.max_by(each => valid(each).first_day())
  if valid(latest).covers(on) { latest } else { none }
}

pub fn is_on_file(relative: Relative, name: Name, on: Date) -> Bool {
  claim if result { has_paper(relative, name, on) }
  claim if relative.has_no_ties() and has_paper(relative, name, on) { result }

  key = name_key(name)
  relative.papers.any(paper => paper.valid.covers(on) and name_key(paper.name) == key)
    or has_certificate(relative, key, on)
}

// These have entries of their own, so a clerk needn't list them among the papers too.
fn has_certificate(relative: Relative, key: Str, on: Date) -> Bool {
  match key {
    "birth certificate" => relative.birth is some(birth) and birth.certified
    "income certificate" =>
      in_force(relative.income_certificates, each => each.valid, on) is not none
    "disability certificate" => relative.disability is some(disability)
      and in_force(disability.certificates, each => each.valid, on) is not none
    else => false
  }
}

// Until `since`, this person would be ruled out as not disabled, whatever the certificate says.
pub fn early_certificate_mistake(relative: Relative) -> Mistake? {
  disability = try relative.disability
  since = try disability.since
  is_early = disability.certificates.any(
    each => (each.valid.from else each.valid.until) is some(day) and day < since
  )
  if is_early { :certificate_before_since } else { none }
}

// A later certificate replaces an earlier one of its kind, so the dates have to say which that is.
pub fn unclear_certificates_mistake(relative: Relative) -> Mistake? {
  unclear_periods_mistake(relative.income_certificates.map(each => each.valid))
    else unclear_periods_mistake((try relative.disability).certificates.map(each => each.valid))
}

fn unclear_periods_mistake(periods: [Period]) -> Mistake? {
  claim (result is none) == are_in_a_known_order(periods)
  claim if result is none { periods.all_distinct(period => period.first_day()) }

  if periods.find_where(period => period.from is none) is some(undated) {
    for index, other in periods {
      if index != undated and not periods[undated].ends_before(other) {
        return :certificate_without_from
      }
    }
  }

  starts = Set.of(periods.map(period => period.first_day()))
  if starts.size < periods.size { :certificates_start_together } else { none }
}

pub spec fn is_within(day: Date, period: Period) -> Bool {
  (if period.from is some(first) { first <= day })
    and (if period.until is some(last) { day <= last })
}

// A certificate is current if it covers the day, and no other of its kind has replaced it.
pub spec fn is_current_income(
  certificate: IncomeCertificate,
  relative: Relative,
  on: Date,
) -> Bool {
  is_within(on, certificate.valid)
    and not relative.income_certificates.any(other => replaces(other.valid, certificate.valid, on))
}

pub spec fn is_current_disability(
  certificate: DisabilityCertificate,
  disability: Disability,
  on: Date,
) -> Bool {
  is_within(on, certificate.valid)
    and not disability.certificates.any(other => replaces(other.valid, certificate.valid, on))
}

// It doesn't matter whether the later one has expired.
pub spec fn replaces(later: Period, earlier: Period, on: Date) -> Bool {
  later.from is some(start) and (earlier.from else earliest_date) < start <= on
}

// It's among the relative's papers, or it's a certificate that has an entry of its own.
pub spec fn has_paper(relative: Relative, name: Name, on: Date) -> Bool {
  opaque
  kind = name_key(name)
  relative.papers.any(paper => is_within(on, paper.valid) and is_same_name(paper.name, name))
    or (kind == "birth certificate" and relative.birth is some(birth) and birth.certified)
    or (kind == "income certificate"
      and relative.income_certificates.any(each => is_current_income(each, relative, on)))
    or (kind == "disability certificate"
      and relative.disability is some(disability)
      and disability.certificates.any(each => is_current_disability(each, disability, on)))
}

// Of any two certificates of a kind, the dates that were entered show which is the later.
pub spec fn has_certificates_in_order(relative: Relative) -> Bool {
  are_in_a_known_order(relative.income_certificates.map(each => each.valid))
    and (if relative.disability is some(disability) {
      are_in_a_known_order(disability.certificates.map(each => each.valid))
    })
}

pub spec fn are_in_a_known_order(periods: [Period]) -> Bool {
  every i, a in periods {
    every j, b in periods {
      i == j or surely_starts_before(a, b) or surely_starts_before(b, a)
    }
  }
}

// A period with no `from` may have started on any day up to its last.
pub spec fn surely_starts_before(a: Period, b: Period) -> Bool {
  (a.from else a.until) is some(latest) and b.from is some(start) and latest < start
}
