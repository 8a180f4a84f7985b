// Proves that the awards total the pension, by adding them up one branch at a time.
part of allotment

proof fn one_part_in_units(award: Award, parts: Int, whole: Int) {
  require is_one_in(award, parts), award.is_exact_in(whole)
  claim award.units_of(whole) * parts == whole
}

// The place at the front of the line that `start` is in.
spec fn front(places: [Place?], start: Place) -> Place {
  claim result == start or (places.has(result) and result.is_ahead_of(start))
  claim every other in places { not (other is some(rival) and rival.is_ahead_of(result)) }

  last = places.last() else return start
  before = front(places[..places.size - 1], start)
  if last is some(place) and place.is_ahead_of(before) { place } else { before }
}

// `units` has the number of units that's due to each person, out of `whole`.
spec fn are_units_due(units: [Int], places: [Place?], whole: Int) -> Bool {
  units.size == places.size and every person, count in units {
    if is_first(places, person) { count * parts_for(places, person) == whole } else { count == 0 }
  }
}

spec fn units_in_branch(units: [Int], places: [Place?], person: Int, branch: Int) -> Int {
  if places.get(person) is some(some(place))
      and place.branch == branch
      and units.get(person) is some(count) {
    count
  } else {
    0
  }
}

spec fn branch_total(units: [Int], places: [Place?], branch: Int) -> Int {
  range_list(0, places.size).sum(person => units_in_branch(units, places, person, branch))
}

proof fn level_total(places: [Place?], head: Place, count: Int, f: fn(Int) -> Int) {
  require every person, place in places {
    f(person) == if place == head { count } else { 0 }
  }

  claim range_list(0, places.size).sum(f) == count * places.count(other => other == head)

  if places.size > 0 { level_total(places[..places.size - 1], head, count, f) }
}

// Those at the head of a branch get that branch's part between them.
proof fn branch_gets_its_part(units: [Int], places: [Place?], whole: Int, head: Place) {
  require are_units_due(units, places, whole), places.has(head)
  require every other in places { not (other is some(rival) and rival.is_ahead_of(head)) }
  claim branch_total(units, places, head.branch) * live_branches(places, head.group).size == whole

  if places.find_where(other => other == head) is some(leader) {
    parts = parts_for(places, leader)
    prove parts > 0
    prove every person, place in places {
      units_in_branch(units, places, person, head.branch)
        == if place == head { units[leader] } else { 0 }
    }

    level_total(
      places,
      head,
      units[leader],
      person => units_in_branch(units, places, person, head.branch),
    )
  }
}

proof fn counted_in_one_branch(branches: [Int], own: Int, count: Int, f: fn(Int) -> Int) {
  require branches.all_distinct(branch => branch)
  require every branch in branches {
    f(branch) == if branch == own { count } else { 0 }
  }

  claim branches.sum(f) == if branches.has(own) { count } else { 0 }
}

proof fn units_total_the_whole(units: [Int], places: [Place?], whole: Int, anyone: Place) {
  require are_units_due(units, places, whole), places.has(anyone)
  claim units.sum() == whole

  group = front(places, anyone).group
  branches = live_branches(places, group)
  people = range_list(0, places.size)

  prove every branch in branches {
    branch_total(units, places, branch) * branches.size == whole
  } by {
    if places.first_where(
      item => item is some(place) and place.group == group and place.branch == branch
    ) is some(some(member)) {
      branch_gets_its_part(units, places, whole, front(places, member))
    }
  }

  prove every person in people {
    units[person] == branches.sum(branch => units_in_branch(units, places, person, branch))
  } by {
    own = places[person]?.branch else 0
    counted_in_one_branch(
      branches,
      own,
      units[person],
      branch => units_in_branch(units, places, person, branch),
    )
  }

  sum_by_rows_or_columns(
    people,
    branches,
    (person, branch) => units_in_branch(units, places, person, branch),
    person => units.get(person) else 0,
    branch => branch_total(units, places, branch),
  )
  sum_scaled(branches, branches.size, branch => branch_total(units, places, branch), _ => whole)
  sum_bounds(branches, _ => whole, whole, whole)
  prove people.sum(person => units.get(person) else 0) == units.sum()
}

proof fn awards_total_the_units(standings: [Standing], awards: [Award], whole: Int) {
  require awards.size == standings.size, awards.all(award => award.is_exact_in(whole))
  require every person, award in awards { adds_up_to_due(award, claimed_places(standings), person) }
  claim awards.sum(award => award.units_of(whole))
    == if standings.any(standing => standing.claimed is not none) { whole } else { 0 }

  places = claimed_places(standings)
  units = awards.map(award => award.units_of(whole))
  prove every person, count in units {
    if is_first(places, person) { count * parts_for(places, person) == whole }
  } by {
    one_part_in_units(awards[person], parts_for(places, person), whole)
  }

  if places.first_where(place => place is not none) is some(some(anyone)) {
    units_total_the_whole(units, places, whole, anyone)
  }
}

proof fn awards_total_the_pension(standings: [Standing], awards: [Award]) {
  require awards.size == standings.size
  require every person, award in awards { adds_up_to_due(award, claimed_places(standings), person) }
  claim totals_the_pension(standings, awards)

  prove every whole: Units {
    if awards.all(award => award.is_exact_in(whole.count)) {
      awards.sum(award => award.units_of(whole.count))
        == if standings.any(standing => standing.claimed is not none) { whole.count } else { 0 }
    }
  } by {
    awards_total_the_units(standings, awards, whole.count)
  }
}
