// What supports a claim, what counts against it and what it's missing, worded from the entries
// alone. It's only for claims, and is kept apart from the code that it checks.
import time { Date }
import ./certificates { has_paper, is_current_disability, is_current_income }
import ./facts { Event, Pensioner, Relative }
import ./marital { counts, has_status, is_certain_bar, lacks_marital_proof, leads_to }
import ./scheme { Class }
import ./verdict { Reason }

// Nothing is reported that would end the claim, and each condition has a document that supports it.
pub spec fn is_documented(
  relative: Relative,
  class: Class,
  pensioner: Pensioner,
  on: Date,
) -> Bool {
  opaque
  pensioner.death.certified
    and (if relative.birth is some(birth) { birth.on <= on })
    and (if relative.death is some(death) { on <= death.on })
    and (if relative.rejection is some(order) { on < order.on })
    and (if class.order == :eldest_first { relative.birth is some(birth) and birth.certified })
    and (if class.under_age is some(limit) {
      relative.birth is some(birth) and birth.certified and not has_turned(limit, birth.on, on)
    })
    and meets_marital_status(relative, class, on)
    and meets_income(relative, class, on)
    and meets_disability(relative, class, on)
    and class.papers.all(name => has_paper(relative, name, on))
}

pub spec fn meets_marital_status(relative: Relative, class: Class, on: Date) -> Bool {
  if class.marital_statuses is some(allowed) {
    allowed.any(status => has_status(relative, status, on))
      and every change in relative.marital_changes {
        if relative.has_no_ties()
            and counts(change, relative.marital_changes, relative.relation, on) {
          change.certified and allowed.any(status => leads_to(change, status))
        }
      }
  }
}

pub spec fn meets_income(relative: Relative, class: Class, on: Date) -> Bool {
  if class.income_below is some(limit) {
    relative.income_certificates.any(
      each => is_current_income(each, relative, on) and each.monthly < limit
    )
  }
}

pub spec fn meets_disability(relative: Relative, class: Class, on: Date) -> Bool {
  if class.min_disability is some(least) {
    relative.disability is some(disability)
      and (if disability.since is some(since) { since <= on })
      and disability.certificates.any(
        each => is_current_disability(each, disability, on) and each.percent >= least
      )
  }
}

pub spec fn has_turned(years: Int, born: Date, on: Date) -> Bool {
  (on.year - years) * 10_000 + on.month * 100 + on.day
    >= born.year * 10_000 + born.month * 100 + born.day
}

// A reason rests on a certificate that's on file, or on what was or wasn't claimed. It never rests
// on a certificate's absence.
pub spec fn is_established(reason: Reason, relative: Relative, class: Class, on: Date) -> Bool {
  match reason {
    :not_yet_born => relative.birth is some(birth) and birth.certified and on < birth.on
    :died(day) => relative.death == Event { on: day, certified: true } and day < on
    :rejected(day) => is_rejection(reason, relative) and day <= on
    :too_old => class.under_age is some(limit)
      and relative.birth is some(birth)
      and birth.certified
      and has_turned(limit, birth.on, on)
    :marital_status(status) =>
      class.marital_statuses is some(allowed) and is_certain_bar(status, relative, allowed, on)
    :income_too_high(monthly) => class.income_below is some(limit)
      and monthly >= limit
      and relative.income_certificates.any(
        each => is_current_income(each, relative, on) and each.monthly == monthly
      )
    :no_disability_claimed => class.min_disability is not none
      and (if relative.disability is some(disability) {
        disability.since is some(since) and on < since
      })
    :disability_too_low(percent) => class.min_disability is some(least)
      and percent < least
      and relative.disability is some(disability)
      and (if disability.since is some(since) { since <= on })
      and disability.certificates.any(
        each => is_current_disability(each, disability, on) and each.percent == percent
      )
  }
}

pub spec fn is_rejection(reason: Reason, relative: Relative) -> Bool {
  reason is :rejected(day) and relative.rejection == Event { on: day, certified: true }
}

// The class is closed to the married, and a marriage is on file that no later change undoes.
// Nothing undoes a spouse's. This doesn't use `counts`, so that it catches a mistake in that rule.
pub spec fn is_barred_by_marriage(relative: Relative, class: Class, on: Date) -> Bool {
  class.marital_statuses is some(allowed)
    and not allowed.has(:married)
    and any marriage in relative.marital_changes {
      marriage.became == :married
        and marriage.on <= on
        and (relative.relation is :wife | :husband or every change in relative.marital_changes {
          if marriage.on <= change.on <= on { change.became == :married }
        })
    }
}

// This class needs the document, or something that's reported does, and no valid one is on file.
pub spec fn is_missing(
  document: Str,
  relative: Relative,
  class: Class,
  pensioner: Pensioner,
  on: Date,
) -> Bool {
  (document == "pensioner's death certificate" and not pensioner.death.certified)
    or (document == "birth certificate" and lacks_birth_certificate(relative.birth, class, on))
    or (document == "death certificate"
      and relative.death is some(death)
      and not death.certified
      and death.on < on)
    or (document == "rejection order"
      and relative.rejection is some(order)
      and not order.certified
      and order.on <= on)
    or (class.marital_statuses is not none and lacks_marital_proof(document, relative, on))
    or (document == "income certificate" and lacks_income_certificate(relative, class, on))
    or (document == "disability certificate" and lacks_disability_certificate(relative, class, on))
    or class.papers.any(name => name == document and not has_paper(relative, name, on))
}

pub spec fn lacks_birth_certificate(birth: Event?, class: Class, on: Date) -> Bool {
  is_asked_for = class.under_age is not none or class.order == :eldest_first
  if birth is some(event) {
    not event.certified and (is_asked_for or on < event.on)
  } else {
    is_asked_for
  }
}

pub spec fn lacks_income_certificate(relative: Relative, class: Class, on: Date) -> Bool {
  class.income_below is not none
    and not relative.income_certificates.any(each => is_current_income(each, relative, on))
}

pub spec fn lacks_disability_certificate(relative: Relative, class: Class, on: Date) -> Bool {
  class.min_disability is not none
    and relative.disability is some(disability)
    and (if disability.since is some(since) { since <= on })
    and not disability.certificates.any(each => is_current_disability(each, disability, on))
}
