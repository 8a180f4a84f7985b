part of allotment

// Someone who is first in their worst outcome is first in every outcome, and shares with no more
// branches, and no more people in their own.
proof fn worst_outcome_is_worst(standings: [Standing], outcome: [Place?], person: Int) {
  require 0 <= person < standings.size, could_settle_as(standings, outcome)
  claim if is_first(worst_outcome(standings, person), person) {
    is_first(outcome, person)
      and parts_for(outcome, person) <= parts_for(worst_outcome(standings, person), person)
  }

  worst = worst_outcome(standings, person)
  if is_first(worst, person) and worst[person] is some(proven) and outcome[person] is some(place) {
    branches = live_branches(outcome, place.group)
    if place.group == proven.group {
      pigeonhole(branches, branch => branch, live_branches(worst, proven.group))
    } else {
      pigeonhole(branches, branch => branch, [place.branch])
    }

    fewer_level(outcome, place, worst, proven)
  }
}

// The reverse holds for their best outcome.
proof fn best_outcome_is_best(standings: [Standing], person: Int) {
  require 0 <= person < standings.size
  claim every outcome: List<Place?> {
    if could_settle_as(standings, outcome) and is_first(outcome, person) {
      is_first(best_outcome(standings, person), person)
        and parts_for(best_outcome(standings, person), person) <= parts_for(outcome, person)
    }
  } by {
    best = best_outcome(standings, person)
    if best[person] is some(claimed) and outcome[person] is some(place) {
      branches = live_branches(best, claimed.group)
      if place.group == claimed.group {
        pigeonhole(branches, branch => branch, live_branches(outcome, place.group))
      } else {
        pigeonhole(branches, branch => branch, [claimed.branch])
      }

      fewer_level(best, claimed, outcome, place)
    }
  }
}

proof fn fewer_level(a: [Place?], in_a: Place, b: [Place?], in_b: Place) {
  require a.size == b.size,
    every i in 0..a.size {
      if a[i] == in_a { b[i] == in_b }
    }

  claim a.count(other => other == in_a) <= b.count(other => other == in_b)
}

proof fn payments_are_safe(standings: [Standing], awards: [Award]) {
  require pays_the_worst_outcome(standings, awards)
  claim never_overpays(standings, awards)

  prove every outcome: List<Place?> {
    every person, award in awards {
      if could_settle_as(standings, outcome) and award.paid.numerator > 0 {
        is_first(outcome, person)
          and award.paid.numerator * parts_for(outcome, person) <= award.paid.denominator
      }
    }
  } by {
    worst_outcome_is_worst(standings, outcome, person)
  }
}
