// A scheme's own rules: who can qualify, on what conditions, and in what order.
import json { Json }
import time { Date }
import ./facts { MaritalStatus, Name, Percent, Relation, Rupees }

// The pension goes to the first group in which anyone qualifies.
pub data Scheme {
  name: Name,
  groups: List<Group>,
  relief: Reliefs = [],
  whole_rupees: Bool = false,  // an account's months are rounded to the rupee, and not the paisa
} where not groups.is_empty(), "needs a group"

// Dearness relief is added to the pensioner's rate. Each lasts until the next one starts.
pub data Relief { from: Date, percent: ReliefPercent }
pub type ReliefPercent = Int where it >= 0

pub type Reliefs = List<Relief>
  where Set.of(it.map(relief => relief.from)).size == it.size,
    "two have the same from, so remove one or correct its date"

// Within each branch of a group, it goes to the first class in which anyone qualifies.
pub data Group { branches: Branches, classes: List<Class> }
  where not classes.is_empty(), "needs a class",
    branches == :pooled or classes.all(class => class.fits_in_a_branch()),
    "only spouses, partners and children can be in separate branches"

pub type Branches =
  | separate  // each spouse or partner, with their children, has an equal part
  | pooled    // the whole group is one branch

// Twins stand level in either order.
pub type Order = eldest_first | together

pub type Age = Int where it >= 1
pub type Relations = List<Relation> where not it.is_empty(), "can't be empty"
pub type MaritalStatuses = List<MaritalStatus> where not it.is_empty(), "can't be empty"

// A condition that's none doesn't apply.
pub data Class {
  name: Name,
  relations: Relations,
  order: Order,
  under_age: Age? = none,
  marital_statuses: MaritalStatuses? = none,
  income_below: Rupees? = none,  // a month
  min_disability: Percent? = none,
  papers: List<Name> = [],
}

pub Scheme is Json

// An unknown field is refused, since a misspelled condition would otherwise be waived.
pub fn Scheme.from_json(source: [u8]) -> Scheme { json.decode_strict<Scheme>(source) }

pub fn Class.fits_in_a_branch(self) -> Bool { @relations.all(relation => relation.role != :other) }
