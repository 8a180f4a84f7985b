// The rule of priority, worded from the scheme and the family's entries alone. It's only for
// claims, and uses none of the code that works out places or compares them.
import time { Date }
import ./facts { Relative }
import ./family { Family }
import ./grounds { is_documented }
import ./rejection { is_ruled_out }
import ./scheme { Class, Scheme }

// One relative's claim to one class, each given by its position.
pub spec data Bid { person: Int, group: Int, class: Int }

// This person has every document for some class, and nobody who might qualify goes before them.
pub spec fn is_first_in_line(person: Int, scheme: Scheme, family: Family, on: Date) -> Bool {
  opaque
  any bid: Bid {
    bid.person == person
      and is_proven(bid, scheme, family, on)
      and not must_wait(bid, scheme, family, on)
  }
}

pub spec fn must_wait(bid: Bid, scheme: Scheme, family: Family, on: Date) -> Bool {
  opaque
  any rival: Bid {
    rival.person != bid.person
      and is_live(rival, scheme, family, on)
      and goes_before(rival, bid, scheme, family)
  }
}

pub spec fn is_proven(bid: Bid, scheme: Scheme, family: Family, on: Date) -> Bool {
  family.relatives.get(bid.person) is some(relative)
    and class_of(bid, scheme) is some(class)
    and class.relations.has(relative.relation)
    and is_documented(relative, class, family.pensioner, on)
}

// Says whether the bid is either proven or pending.
pub spec fn is_live(bid: Bid, scheme: Scheme, family: Family, on: Date) -> Bool {
  family.relatives.get(bid.person) is some(relative)
    and class_of(bid, scheme) is some(class)
    and class.relations.has(relative.relation)
    and not is_ruled_out(relative, class, family.pensioner, on)
}

pub spec fn goes_before(a: Bid, b: Bid, scheme: Scheme, family: Family) -> Bool {
  opaque
  first = family.relatives.get(a.person) else return false
  second = family.relatives.get(b.person) else return false
  if a.group != b.group { return a.group < b.group }
  group = scheme.groups.get(a.group) else return false
  if group.branches == :separate and not family.are_in_one_branch(first, second) { return false }
  if a.class != b.class { return a.class < b.class }
  class_of(a, scheme) is some(class) and class.order == :eldest_first and is_elder(first, second)
}

// It takes both birth certificates to show that `a` isn't the elder. Without theirs, `a` goes
// before anyone who has one.
pub spec fn is_elder(a: Relative, b: Relative) -> Bool {
  b.birth is some(later)
    and later.certified
    and (if a.birth is some(earlier) and earlier.certified { earlier.on < later.on })
}

pub spec fn class_of(bid: Bid, scheme: Scheme) -> Class? {
  (try scheme.groups.get(bid.group)).classes.get(bid.class)
}
