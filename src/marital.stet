// A relative's marital history: which changes count, what status they give, when that's sure to
// fail a class's condition, and which histories can't have happened.
import time { Date }
import ./facts { MaritalChange, MaritalStatus, Pensioner, Relation, Relative }
import ./mistakes { Mistake }

part proofs/marital

// A spouse's divorce from the pensioner and their remarriage are each final, so that losing a later
// husband doesn't make someone the pensioner's widow again.
pub fn deciding_changes(
  changes: [MaritalChange],
  relation: Relation,
  on: Date,
) -> List<MaritalChange> {
  claim result.is_empty() == changes.all(change => on < change.on)
  claim every change in result {
    changes.has(change) and counts(change, changes, relation, on)
  }

  claim every change in changes {
    if counts(change, changes, relation, on) { result.any(each => each.on == change.on) }
  }

  past = changes.filter(change => change.on <= on)
  if relation.role != :spouse {
    return if past.max_by(change => change.on) is some(latest) { [latest] } else { [] }
  }

  first = past.min_by(change => change.on) else return []
  remarriage = past.filter(change => change.became == :married).min_by(change => change.on)
  if remarriage is some(later) and later != first { [first, later] } else { [first] }
}

fn statuses_after(changes: [MaritalChange], relation: Relation, on: Date) -> List<MaritalStatus> {
  claim result.size > 0
  claim every status in result { would_give(changes, status, relation, on) }
  claim every status: MaritalStatus {
    if changes.all_distinct(change => change.on) and would_give(changes, status, relation, on) {
      result.has(status)
    }
  }

  deciding = deciding_changes(changes, relation, on)
  if deciding.is_empty() {
    [relation.usual_status]
  } else {
    deciding.map(each => each.became.status)
  }
}

// Returns the certified statuses that the class doesn't allow, unless a reported change could help.
pub fn certain_bars(relative: Relative, allowed: [MaritalStatus], on: Date) -> List<MaritalStatus> {
  claim every status in result { is_certain_bar(status, relative, allowed, on) }
  claim every status: MaritalStatus {
    if relative.has_no_ties() and is_certain_bar(status, relative, allowed, on) {
      result.has(status)
    }
  }

  // At best, each reported change to an allowed status proves true, and the others prove false.
  changes = relative.marital_changes
  at_best = changes.filter(change => change.certified or allowed.has(change.became.status))
  if statuses_after(at_best, relative.relation, on).all(status => allowed.has(status)) { return [] }

  proof nothing_beats_the_best(at_best, relative, allowed, on)
  statuses_after(changes.filter(change => change.certified), relative.relation, on)
    .filter(status => not allowed.has(status))
}

pub fn change_outside_life_mistake(relative: Relative) -> Mistake? {
  changes = relative.marital_changes
  if relative.birth is some(birth) and changes.any(change => change.on < birth.on) {
    return :change_before_birth
  }

  death = try relative.death
  if changes.any(change => death.on < change.on) { :change_after_death } else { none }
}

// The changes can't have followed one another as they're entered.
pub fn change_sequence_mistake(relative: Relative, pensioner: Pensioner) -> Mistake? {
  claim if result is none { relative.marital_changes.all_distinct(change => change.on) }
  claim if result is none { has_every_marriage(relative, pensioner) }

  changes = relative.marital_changes
  if Set.of(changes.map(change => change.on)).size < changes.size { return :changes_on_one_day }

  // Entering the marriage to the pensioner here would read as a remarriage.
  if relative.relation.role == :spouse and changes.min_by(change => change.on) is some(first) {
    if first.became != (if first.on <= pensioner.death.on { :divorced } else { :married }) {
      return :not_a_spouses_change
    }
  }

  if changes.any(change => lacks_its_marriage(change, relative, pensioner)) {
    return :no_marriage_to_end
  }

  none
}

// A divorce or a widowhood ends a marriage, whose days would be paid as single if it's left out.
fn lacks_its_marriage(change: MaritalChange, relative: Relative, pensioner: Pensioner) -> Bool {
  if change.became == :married { return false }
  earlier = relative.marital_changes.filter(other => other.on < change.on)

  // A marriage that ended before the pension began affects none of its days, unless it's a spouse's
  // remarriage, which is final. A spouse's first change ends their marriage to the pensioner.
  if change.on <= pensioner.death.on and (relative.relation.role != :spouse or earlier.is_empty()) {
    return false
  }

  not statuses_after(earlier, relative.relation, change.on).has(:married)
}

// Of the changes up to this day, a spouse's first change and first marriage count, and anyone
// else's latest change.
pub spec fn counts(
  change: MaritalChange,
  changes: [MaritalChange],
  relation: Relation,
  on: Date,
) -> Bool {
  change.on <= on and every other in changes {
    if relation is :wife | :husband {
      change.on <= other.on or (change.became == :married and other.became != :married)
    } else {
      not (change.on < other.on <= on)
    }
  }
}

// The statuses are spelled out here and below, so that a slip in the tables of facts.stet is
// caught.
pub spec fn starts_as(relation: Relation, status: MaritalStatus) -> Bool {
  status == match relation {
    :wife | :husband => MaritalStatus.widowed
    :mother | :father => :married
    :partner | :son | :daughter | :brother | :sister => :unmarried
  }
}

pub spec fn leads_to(change: MaritalChange, status: MaritalStatus) -> Bool {
  (change.became, status) is (:married, :married) | (:divorced, :divorced) | (:widowed, :widowed)
}

// If just these changes happened, the person has this status. A spouse can have two.
pub spec fn would_give(
  changes: [MaritalChange],
  status: MaritalStatus,
  relation: Relation,
  on: Date,
) -> Bool {
  if changes.all(change => on < change.on) {
    starts_as(relation, status)
  } else {
    changes.any(change => counts(change, changes, relation, on) and leads_to(change, status))
  }
}

// Either no change is reported by this day, or one that counts is certified and gives this status.
pub spec fn has_status(relative: Relative, status: MaritalStatus, on: Date) -> Bool {
  if relative.marital_changes.all(change => on < change.on) {
    starts_as(relative.relation, status)
  } else {
    relative.marital_changes.any(
      change => counts(change, relative.marital_changes, relative.relation, on)
        and change.certified
        and leads_to(change, status)
    )
  }
}

// The certified changes give a status that isn't allowed, and the condition fails whichever of the
// other changes prove true.
pub spec fn is_certain_bar(
  status: MaritalStatus,
  relative: Relative,
  allowed: [MaritalStatus],
  on: Date,
) -> Bool {
  opaque
  certified = relative.marital_changes.filter(change => change.certified)
  not allowed.has(status)
    and would_give(certified, status, relative.relation, on)
    and every upheld: List<MaritalChange> {
      if could_prove_true(upheld, relative) { would_fail(upheld, allowed, relative.relation, on) }
    }
}

// These are all of the certified changes, with any of the others.
pub spec fn could_prove_true(upheld: [MaritalChange], relative: Relative) -> Bool {
  (every change in upheld { relative.marital_changes.has(change) })
    and every change in relative.marital_changes {
      if change.certified { upheld.has(change) }
    }
}

pub spec fn would_fail(
  changes: [MaritalChange],
  allowed: [MaritalStatus],
  relation: Relation,
  on: Date,
) -> Bool {
  any status: MaritalStatus {
    not allowed.has(status) and would_give(changes, status, relation, on)
  }
}

pub spec fn lacks_marital_proof(document: Str, relative: Relative, on: Date) -> Bool {
  relative.marital_changes.any(
    change => counts(change, relative.marital_changes, relative.relation, on)
      and not change.certified
      and match change.became {
        :married => document == "marriage certificate"
        :divorced => document == "divorce decree"
        :widowed => document == "spouse's death certificate"
      }
  )
}

// Everyone counts as married just before each divorce or widowhood since the pensioner's death.
pub spec fn has_every_marriage(relative: Relative, pensioner: Pensioner) -> Bool {
  opaque
  every ending in relative.marital_changes {
    if ending.became is :divorced | :widowed and pensioner.death.on < ending.on {
      earlier = relative.marital_changes.filter(change => change.on < ending.on)
      would_give(earlier, :married, relative.relation, ending.on)
    }
  }
}

// The first change after this day is a divorce or a widowhood, which only the married can have.
pub spec fn is_shown_married(relative: Relative, on: Date) -> Bool {
  any next in relative.marital_changes {
    on < next.on
      and next.became is :divorced | :widowed
      and not relative.marital_changes.any(other => on < other.on < next.on)
  }
}
