// Checks a relative's entries against each condition of one class, on one day.
//
// A fact that isn't certified decides nothing, either for a claim or against it.
import time { Date }
import ./certificates { has_paper, in_force, is_on_file }
import ./facts { Event, MaritalStatus, Name, Pensioner, Relative }
import ./grounds {
  is_barred_by_marriage, is_documented, is_established, is_missing, lacks_disability_certificate,
  lacks_income_certificate, meets_disability, meets_income, meets_marital_status,
}
import ./marital {
  certain_bars, could_prove_true, deciding_changes, is_certain_bar, lacks_marital_proof,
  what_counts_is_certain, would_fail,
}
import ./names { without_repeats }
import ./scheme { Class }
import ./verdict { Reason, Verdict }

type Outcome = met | unmet(Reason) | needs(Text)

// One condition that's known to be unmet settles a claim, whatever documents are missing. Here an
// order counts only from its date, and rejection.stet deals with the days before.
pub fn judge_the_facts(
  relative: Relative,
  class: Class,
  pensioner: Pensioner,
  on: Date,
) -> Verdict {
  outcomes = outcomes_of(relative, class, pensioner, on)
  reasons = outcomes.filter_map(outcome => if outcome is :unmet(reason) { reason } else { none })
  if not reasons.is_empty() { return :ineligible(reasons) }
  missing = outcomes.filter_map(outcome => if outcome is :needs(name) { copy name } else { none })
  if missing.is_empty() { :eligible } else { :pending(without_repeats(missing)) }
}

fn outcomes_of(relative: Relative, class: Class, pensioner: Pensioner, on: Date) -> List<Outcome> {
  claim if result.all(outcome => outcome is :met) {
    is_documented(relative, class, pensioner, on) and not is_barred_by_marriage(relative, class, on)
  }

  claim every outcome in result { is_grounded(outcome, relative, class, pensioner, on) }
  claim if relative.has_no_ties() and is_documented(relative, class, pensioner, on) {
    result.all(outcome => outcome is :met)
  }

  claim every reason: Reason {
    if relative.has_no_ties() and is_established(reason, relative, class, on) {
      result.has(:unmet(reason))
    }
  }

  claim every document: Text {
    if relative.has_no_ties() and is_missing(document, relative, class, pensioner, on) {
      result.has(:needs(document)) or result.any(outcome => outcome is :unmet(_))
    }
  }

  basics: List<Outcome> = [
    if pensioner.death.certified { :met } else { :needs("pensioner's death certificate") },
    birth_outcome(relative.birth, class, on),
    death_outcome(relative.death, on),
    rejection_outcome(relative.rejection, on),
  ]
  outcomes = basics
    + marital_outcomes(relative, class, on)
    + [income_outcome(relative, class, on), disability_outcome(relative, class, on)]
  prove every outcome in outcomes { is_grounded(outcome, relative, class, pensioner, on) }

  papers = class.papers.map(name => paper_outcome(relative, name, on))
  prove every outcome in papers { is_grounded(outcome, relative, class, pensioner, on) }
  prove every reason: Reason {
    if relative.has_no_ties() and is_established(reason, relative, class, on) {
      outcomes.has(:unmet(reason))
    }
  } by {
    cases reason
  }

  outcomes + papers
}

fn birth_outcome(birth: Event?, class: Class, on: Date) -> Outcome {
  if birth is some(event) and on < event.on {
    return if event.certified { :unmet(:not_yet_born) } else { :needs("birth certificate") }
  }

  if class.under_age is none and class.order == :together { return :met }
  some(Event { on: born, certified: true }) = birth else return :needs("birth certificate")
  if class.under_age is some(limit) and age(born, on) >= limit { :unmet(:too_old) } else { :met }
}

// Someone born on 29 February gains a year on 1 March, if the year has no such day.
fn age(born: Date, on: Date) -> Int {
  on.year - born.year - Int((on.month, on.day) < (born.month, born.day))
}

// The pension is still due for the day of the death itself.
fn death_outcome(death: Event?, on: Date) -> Outcome {
  event = death else return :met
  if on <= event.on { return :met }
  if event.certified { :unmet(:died(event.on)) } else { :needs("death certificate") }
}

fn rejection_outcome(rejection: Event?, on: Date) -> Outcome {
  event = rejection else return :met
  if on < event.on { return :met }
  if event.certified { :unmet(:rejected(event.on)) } else { :needs("rejection order") }
}

fn marital_outcomes(relative: Relative, class: Class, on: Date) -> List<Outcome> {
  claim if result.all(outcome => outcome is :met) {
    meets_marital_status(relative, class, on) and not is_barred_by_marriage(relative, class, on)
  }

  claim every outcome in result {
    match outcome {
      :met => true
      :unmet(reason) => reason is :marital_status(_) and is_established(reason, relative, class, on)
      :needs(document) =>
        class.marital_statuses is not none and lacks_marital_proof(document, relative, on)
    }
  }

  claim every reason: Reason {
    if reason is :marital_status(_)
        and relative.has_no_ties()
        and is_established(reason, relative, class, on) {
      result.has(:unmet(reason))
    }
  }

  claim if relative.has_no_ties() and meets_marital_status(relative, class, on) {
    result.all(outcome => outcome is :met)
  }

  claim every document: Text {
    if relative.has_no_ties()
        and class.marital_statuses is not none
        and lacks_marital_proof(document, relative, on) {
      result.has(:needs(document)) or result.any(outcome => outcome is :unmet(_))
    }
  }

  allowed = class.marital_statuses else return []
  bars = certain_bars(relative, allowed, on)
  if not bars.is_empty() {
    prove is_certain_bar(bars[0], relative, allowed, on)
    prove could_prove_true(relative.marital_changes, relative)
    prove would_fail(relative.marital_changes, allowed, relative.relation, on)
    return bars.map(status => :unmet(:marital_status(status)))
  }

  proof what_counts_is_certain(relative, allowed, on)
  changes = deciding_changes(relative.marital_changes, relative.relation, on)
  if changes.is_empty() {
    return [status_outcome(relative.relation.usual_status, allowed)]
  }

  changes.map(change => if change.certified {
    status_outcome(change.became.status, allowed)
  } else {
    :needs(change.became.certificate)
  })
}

fn status_outcome(status: MaritalStatus, allowed: [MaritalStatus]) -> Outcome {
  if allowed.has(status) { :met } else { :unmet(:marital_status(status)) }
}

fn income_outcome(relative: Relative, class: Class, on: Date) -> Outcome {
  claim match result {
    :met => meets_income(relative, class, on)
    :unmet(reason) => is_established(reason, relative, class, on)
    :needs(document) => document == "income certificate"
      and (if relative.has_no_ties() { lacks_income_certificate(relative, class, on) })
  }

  claim every reason: Reason {
    if reason is :income_too_high(_)
        and relative.has_no_ties()
        and is_established(reason, relative, class, on) {
      result == :unmet(reason)
    }
  }

  limit = class.income_below else return :met
  certificate = in_force(relative.income_certificates, each => each.valid, on)
    else return :needs("income certificate")
  if certificate.monthly < limit { :met } else { :unmet(:income_too_high(certificate.monthly)) }
}

fn disability_outcome(relative: Relative, class: Class, on: Date) -> Outcome {
  claim match result {
    :met => meets_disability(relative, class, on)
    :unmet(reason) => is_established(reason, relative, class, on)
    :needs(document) => document == "disability certificate"
      and (if relative.has_no_ties() { lacks_disability_certificate(relative, class, on) })
  }

  claim every reason: Reason {
    if reason is :no_disability_claimed | :disability_too_low(_)
        and relative.has_no_ties()
        and is_established(reason, relative, class, on) {
      result == :unmet(reason)
    }
  }

  least = class.min_disability else return :met
  disability = relative.disability else return :unmet(:no_disability_claimed)
  if disability.since is some(since) and on < since { return :unmet(:no_disability_claimed) }
  certificate = in_force(disability.certificates, each => each.valid, on)
    else return :needs("disability certificate")
  if certificate.percent >= least { :met } else { :unmet(:disability_too_low(certificate.percent)) }
}

fn paper_outcome(relative: Relative, name: Name, on: Date) -> Outcome {
  claim match result {
    :met => has_paper(relative, name, on)
    :unmet(_) => false
    :needs(document) =>
      document == name and (if relative.has_no_ties() { not has_paper(relative, name, on) })
  }

  if is_on_file(relative, name, on) { :met } else { :needs(name) }
}

spec fn is_grounded(
  outcome: Outcome,
  relative: Relative,
  class: Class,
  pensioner: Pensioner,
  on: Date,
) -> Bool {
  match outcome {
    :met => true
    :unmet(reason) => is_established(reason, relative, class, on)
    :needs(document) => if relative.has_no_ties() {
      is_missing(document, relative, class, pensioner, on)
    }
  }
}
