// Divides the pension while some claims are still pending.
import json { Json }
import ./priority { Place, is_due, is_first, live_branches, parts_for, share_due }
import ./share { Share }

part proofs/allotment, proofs/total

// Someone can be eligible in one class while their claim to an earlier one is pending, so each
// person has two places.
pub data Standing {
  claimed: Place?,  // their place if every missing document arrives, and supports them
  proven: Place?,   // their place on the documents that are already on file
} where is_as_good(claimed, proven)

pub fn is_as_good(better: Place?, worse: Place?) -> Bool {
  place = worse else return true
  better is some(other) and (other == place or other.is_ahead_of(place))
}

pub data Award {
  paid: Share,
  held: Share,  // kept back from everyone until the pending claims are settled
}

pub Award is Json

pub fn Award.is_nothing(self) -> Bool { @paid.is_nothing() and @held.is_nothing() }

// Says whether `outcome` is one of the ways in which the pending claims could be settled.
pub spec fn could_settle_as(standings: [Standing], outcome: [Place?]) -> Bool {
  outcome.size == standings.size and every person, standing in standings {
    is_as_good(standing.claimed, outcome[person]) and is_as_good(outcome[person], standing.proven)
  }
}

pub spec fn claimed_places(standings: [Standing]) -> [Place?] {
  standings.map(standing => standing.claimed)
}

// The outcome in which this person's pending claim fails, and everyone else's succeeds.
pub spec fn worst_outcome(standings: [Standing], person: Int) -> [Place?] {
  require 0 <= person < standings.size

  claimed_places(standings).with_item_at(person, standings[person].proven)
}

// The outcome in which this person's pending claim succeeds, and everyone else's fails.
pub spec fn best_outcome(standings: [Standing], person: Int) -> [Place?] {
  require 0 <= person < standings.size

  standings.map(standing => standing.proven).with_item_at(person, standings[person].claimed)
}

// The most that this person could be due. It can be more than their award, since a share that's
// held for somebody else could fall to them.
pub fn best_share(standings: [Standing], person: Size) -> Share {
  require person < standings.size
  claim is_due(result, best_outcome(standings, person), person)
  claim is_never_exceeded(result, standings, person)

  var places = standings.map(standing => standing.proven)
  places[person] = standings[person].claimed
  proof best_outcome_is_best(standings, person)
  share_due(places, person)
}

// However the pending claims are settled, this person is then due no more than `share`.
pub spec fn is_never_exceeded(share: Share, standings: [Standing], person: Int) -> Bool {
  every outcome: List<Place?> {
    if could_settle_as(standings, outcome) and is_first(outcome, person) {
      share.denominator <= share.numerator * parts_for(outcome, person)
    }
  }
}

// Each person is paid what they'd get in their worst outcome. Whatever more they'd get if every
// claim succeeded is held.
fn award_for(standings: [Standing], person: Size) -> Award {
  require person < standings.size
  claim is_due(result.paid, worst_outcome(standings, person), person)
  claim holds_the_rest_for(result, standings, person)

  var places = standings.map(standing => standing.claimed)
  reserved = share_due(places, person)
  places[person] = standings[person].proven
  paid = share_due(places, person)
  proof worst_outcome_is_worst(standings, claimed_places(standings), person)
  Award { paid, held: reserved.minus(paid) }
}

// Returns an award for each standing, in the same order.
pub fn allot(standings: [Standing]) -> List<Award> {
  claim result.size == standings.size
  claim keeps_the_order(standings, result)
  claim never_overpays(standings, result)
  claim totals_the_pension(standings, result)
  claim pays_the_worst_outcome(standings, result) and holds_the_rest(standings, result)

  var awards = List<Award>()
  for person in 0..standings.size {
    invariant awards.size == person

    awards.push(award_for(standings, person))
  }

  proof payments_are_safe(standings, awards)
  proof awards_total_the_pension(standings, awards)
  awards
}

// Someone is paid exactly when they're eligible, and no other claim stands ahead of theirs, whether
// it's proven or pending.
pub spec fn keeps_the_order(standings: [Standing], awards: [Award]) -> Bool {
  awards.size == standings.size and every person, award in awards {
    (award.paid.numerator > 0)
      == (standings[person].proven is some(place) and every other, standing in standings {
        other == person or not (standing.claimed is some(rival) and rival.is_ahead_of(place))
      })
  }
}

// However the pending claims are settled, whoever is being paid is then due at least as much.
pub spec fn never_overpays(standings: [Standing], awards: [Award]) -> Bool {
  every outcome: List<Place?> {
    every person, award in awards {
      if could_settle_as(standings, outcome) and award.paid.numerator > 0 {
        is_first(outcome, person)
          and award.paid.numerator * parts_for(outcome, person) <= award.paid.denominator
      }
    }
  }
}

// Each person is paid just what they'd be due at worst, so nothing is kept back needlessly.
pub spec fn pays_the_worst_outcome(standings: [Standing], awards: [Award]) -> Bool {
  awards.size == standings.size and every person, award in awards {
    is_due(award.paid, worst_outcome(standings, person), person)
  }
}

// Each award is the person's share if every claim succeeds. Part of it is held exactly when that's
// more than they're paid, which takes a pending claim of their own.
pub spec fn holds_the_rest(standings: [Standing], awards: [Award]) -> Bool {
  opaque
  awards.size == standings.size
    and every person, award in awards { holds_the_rest_for(award, standings, person) }
}

pub spec fn holds_the_rest_for(award: Award, standings: [Standing], person: Int) -> Bool {
  standings.get(person) is some(standing)
    and adds_up_to_due(award, claimed_places(standings), person)
    and (award.held.numerator == 0) == is_due(award.paid, claimed_places(standings), person)
    and (if standing.claimed == standing.proven { award.held.numerator == 0 })
}

// What's paid and what's held add up to the share that's due with these places.
pub spec fn adds_up_to_due(award: Award, places: [Place?], person: Int) -> Bool {
  if is_first(places, person) {
    is_one_in(award, parts_for(places, person))
  } else {
    award.paid.numerator == 0 and award.held.numerator == 0
  }
}

pub spec fn is_one_in(award: Award, parts: Int) -> Bool {
  Award { paid, held } = award
  paid.denominator * held.denominator
    == (paid.numerator * held.denominator + held.numerator * paid.denominator) * parts
}

// A number of equal parts of the pension. Unlike an Int in code, it has no upper limit.
pub spec data Units { count: Int }

// The awards add up to exactly the whole pension, or to nothing if nobody has a claim. Fractions
// are added by cutting the pension into any number of units that all their denominators divide.
pub spec fn totals_the_pension(standings: [Standing], awards: [Award]) -> Bool {
  every whole: Units {
    if awards.all(award => award.is_exact_in(whole.count)) {
      awards.sum(award => award.units_of(whole.count))
        == if standings.any(standing => standing.claimed is not none) { whole.count } else { 0 }
    }
  }
}

pub spec fn Award.is_exact_in(self, whole: Int) -> Bool {
  whole > 0 and whole % @paid.denominator == 0 and whole % @held.denominator == 0
}

pub spec fn Award.units_of(self, whole: Int) -> Int {
  @paid.units_of(whole) + @held.units_of(whole)
}
