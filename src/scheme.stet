// A scheme's own rules: who can qualify, on what conditions, and in what order.
import json { Json }
import time { Date }
import ./facts { MaritalStatus, Name, Percent, Relation, Rupees }

// The pension goes to the first group in which anyone qualifies.
pub data Scheme {
  name: Name,
  groups: List<Group>,
  relief: Reliefs = [],
  whole_rupees: Bool = false,  // an account's months are rounded to the rupee, and not the paisa
} where not groups.is_empty(), "needs a group"

// Dearness relief is added to the pensioner's rate. Each lasts until the next one starts.
pub data Relief { from: Date, percent: ReliefPercent }
pub type ReliefPercent = Int where it >= 0

pub type Reliefs = List<Relief>
  where Set.of(it.map(relief => relief.from)).size == it.size,
    "two have the same from, so remove one or correct its date"

// Within each branch of a group, it goes to the first class in which anyone qualifies.
pub data Group { branches: Branches, classes: List<Class> }
  where not classes.is_empty(), "needs a class",
    branches == :pooled or classes.all(class => class.fits_in_a_branch()),
    "only spouses, partners and children can be in separate branches"

pub type Branches =
  | separate  // each spouse or partner, with their children, has an equal part
  | pooled    // the whole group is one branch

// Twins stand level in either order.
pub type Order = eldest_first | together

pub type Age = Int where it >= 1
pub type Relations = List<Relation> where not it.is_empty(), "can't be empty"
pub type MaritalStatuses = List<MaritalStatus> where not it.is_empty(), "can't be empty"

// A condition that's none doesn't apply.
pub data Class {
  name: Name,
  relations: Relations,
  order: Order,
  under_age: Age? = none,
  marital_statuses: MaritalStatuses? = none,
  income_below: Rupees? = none,  // a month
  min_disability: Percent? = none,
  papers: List<Name> = [],
}

pub Scheme is Json

// An unknown field is refused, since a misspelled condition would otherwise be waived.
pub fn Scheme.from_json(source: [u8]) -> Scheme { json.decode_strict<Scheme>(source) }

pub fn Class.fits_in_a_branch(self) -> Bool { @relations.all(relation => relation.role != :other) }

// A class, with the position of its group in the scheme and its own position in that group.
pub data OpenClass { group_index: Size, class_index: Size, class: read Class }

// Returns the classes that are open to this relation, in the scheme's order.
pub fn Scheme.classes_open_to(self, relation: Relation) -> List<OpenClass> {
  claim every each in result { @is_open_to(relation, each) }
  claim every group_index, group in @groups {
    lists_the_open_classes(result, group_index, group.classes, relation)
  }

  claim is_in_order(result)

  var open = List<OpenClass>()
  for group_index, group in @groups {
    invariant is_in_order(open)

    for class_index, class in group.classes {
      invariant every each in open {
        (each.group_index, each.class_index) < (group_index, class_index)
      }

      if class.relations.has(relation) { open.push(OpenClass { group_index, class_index, class }) }
    }
  }

  open
}

pub spec fn Scheme.is_open_to(self, relation: Relation, open: OpenClass) -> Bool {
  @groups.get(open.group_index) is some(group)
    and group.classes.get(open.class_index) is some(class)
    and identical(class, open.class)
    and class.relations.has(relation)
}

pub spec fn lists_the_open_classes(
  open: [OpenClass],
  group_index: Int,
  classes: [Class],
  relation: Relation,
) -> Bool {
  every class_index, class in classes {
    if class.relations.has(relation) {
      any each in open {
        each.group_index == group_index and each.class_index == class_index
      }
    }
  }
}

pub spec fn is_in_order(open: [OpenClass]) -> Bool {
  every later in 0..open.size {
    every earlier in 0..later {
      (open[earlier].group_index, open[earlier].class_index)
        < (open[later].group_index, open[later].class_index)
    }
  }
}
