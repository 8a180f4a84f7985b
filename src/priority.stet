// Who stands ahead of whom, and how the pension is divided once every claim is settled.
//
// A list of places has an item for each relative, which is none if they don't qualify.
import ./share { Share }

// Where a claim stands in a scheme. A lower group, class or seniority comes first.
pub data Place { group: Size, branch: Size, class: Size, seniority: Int }

// An earlier group is ahead of every branch of a later one. Within a group, branches don't compete.
pub fn Place.is_ahead_of(self, other: Place) -> Bool {
  if @group != other.group { return @group < other.group }
  if @branch != other.branch { return false }
  if @class != other.class { @class < other.class } else { @seniority < other.seniority }
}

// Says whether this person qualifies, and nobody stands ahead of them.
pub spec fn is_first(places: [Place?], person: Int) -> Bool {
  places.get(person) is some(some(place))
    and every other in places { not (other is some(rival) and rival.is_ahead_of(place)) }
}

// The branches of a group in which someone qualifies, each listed once.
pub spec fn live_branches(places: [Place?], group: Int) -> [Int] {
  claim result.all_distinct(branch => branch)
  claim every item in places {
    if item is some(place) and place.group == group { result.has(place.branch) }
  }

  claim every branch in result {
    any item in places {
      item is some(place) and place.group == group and place.branch == branch
    }
  }

  last = places.last() else return []
  before = live_branches(places[..places.size - 1], group)
  if last is some(place) and place.group == group and not before.has(place.branch) {
    before + [place.branch]
  } else {
    before
  }
}

// Someone who is first gets one part in this many: the branches share the pension equally, and
// those who stand level share their branch's part equally.
pub spec fn parts_for(places: [Place?], person: Int) -> Int {
  some(some(place)) = places.get(person) else return 0
  live_branches(places, place.group).size * places.count(other => other == place)
}

pub spec fn is_due(share: Share, places: [Place?], person: Int) -> Bool {
  if is_first(places, person) {
    share.numerator == 1 and share.denominator == parts_for(places, person)
  } else {
    share.numerator == 0 and share.denominator == 1
  }
}

fn count_branches(places: [Place?], group: Size) -> Size {
  claim result == live_branches(places, group).size

  var branches = Set<Int>()
  for at, item in places {
    invariant branches.keys() == live_branches(places[..at], group)

    if item is some(place) and place.group == group { branches.add(place.branch) }
  }

  branches.size
}

pub fn share_due(places: [Place?], person: Size) -> Share {
  require person < places.size
  claim is_due(result, places, person)

  place = places[person] else return Share.nothing()
  if places.any(other => other is some(rival) and rival.is_ahead_of(place)) {
    return Share.nothing()
  }

  Share.one_in(count_branches(places, place.group) * places.count(other => other == place))
}
