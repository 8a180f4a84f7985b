part of marital

// If the condition fails with just the certified changes and the helpful ones, it always fails.
proof fn nothing_beats_the_best(
  at_best: [MaritalChange],
  relative: Relative,
  allowed: [MaritalStatus],
  on: Date,
) {
  require at_best == relative.marital_changes.filter(
    change => change.certified or allowed.has(change.became.status)
  )
  require would_fail(at_best, allowed, relative.relation, on)
  claim every upheld: List<MaritalChange> {
    if could_prove_true(upheld, relative) { would_fail(upheld, allowed, relative.relation, on) }
  } by {
    one_way_fails(upheld, at_best, relative, allowed, on)
  }
}

proof fn one_way_fails(
  upheld: [MaritalChange],
  at_best: [MaritalChange],
  relative: Relative,
  allowed: [MaritalStatus],
  on: Date,
) {
  require every change in relative.marital_changes {
    at_best.has(change) == (change.certified or allowed.has(change.became.status))
  }

  require every change in at_best { relative.marital_changes.has(change) }
  require upheld.size <= Size.max_items()
  require could_prove_true(upheld, relative), would_fail(at_best, allowed, relative.relation, on)
  claim would_fail(upheld, allowed, relative.relation, on)

  relation = relative.relation
  past = upheld.filter(change => change.on <= on)
  marriage = past.filter(change => change.became == :married).min_by(change => change.on)
  is_spouse = relation is :wife | :husband
  decisive = if is_spouse {
    past.min_by(change => change.on)
  } else {
    past.max_by(change => change.on)
  }

  if is_spouse and not allowed.has(:married) and marriage is some(first) {
    prove counts(first, upheld, relation, on)
    fails_with(upheld, :married, allowed, relation, on)
  } else if decisive is some(change) {
    prove counts(change, upheld, relation, on)
    if not allowed.has(change.became.status) {
      // The change that counts here fails by itself.
      fails_with(upheld, change.became.status, allowed, relation, on)
    } else {
      // This change is in the best case too, so the one that fails there ties with it.
      prove at_best.has(change)
      tie = at_best.first_where(
        each => counts(each, at_best, relation, on) and not allowed.has(each.became.status)
      )
      prove tie is not none
      if tie is some(other) {
        prove upheld.has(other) and counts(other, upheld, relation, on)
        fails_with(upheld, other.became.status, allowed, relation, on)
      }
    }
  } else {
    // Nothing is certified, so the best case can only have failed on the usual status.
    prove at_best.all(change => on < change.on)

    // With no change upheld, that's the status here too.
    fails_with(upheld, relation.usual_status, allowed, relation, on)
  }
}

proof fn fails_with(
  changes: [MaritalChange],
  status: MaritalStatus,
  allowed: [MaritalStatus],
  relation: Relation,
  on: Date,
) {
  require not allowed.has(status), would_give(changes, status, relation, on)
  claim would_fail(changes, allowed, relation, on)
}

// Dropping reported changes can't stop a certified one from counting, or add a change where there's
// none.
pub proof fn what_counts_is_certain(relative: Relative, allowed: [MaritalStatus], on: Date) {
  claim every status: MaritalStatus {
    if has_status(relative, status, on) and not allowed.has(status) {
      is_certain_bar(status, relative, allowed, on)
    }
  } by {
    prove could_prove_true(relative.marital_changes.filter(change => change.certified), relative)
    prove every upheld: List<MaritalChange> {
      if could_prove_true(upheld, relative) { would_give(upheld, status, relative.relation, on) }
    }
  }
}

// Nothing changes between this day and the next change, so the status just before that is today's.
pub proof fn counts_as_married(relative: Relative, pensioner: Pensioner, on: Date) {
  require pensioner.death.on < on, has_every_marriage(relative, pensioner)
  require is_shown_married(relative, on)
  claim would_give(relative.marital_changes, :married, relative.relation, on)
}
