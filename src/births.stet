// Finds the dates of birth that can't be right, whether or not they're certified.
import time { days_between }
import ./facts { Event, Name, Pensioner, Relative }
import ./mistakes { Mistake, max_days_to_birth }
import ./names { indexes_the_names, is_same_name, name_key }

// The birth comes after this person's own death, or too late for their relation to the pensioner.
pub fn impossible_birth_mistake(relative: Relative, pensioner: Pensioner) -> Mistake? {
  birth = try relative.birth
  if relative.death is some(death) and death.on < birth.on { return :death_before_birth }
  if relative.relation is :wife | :husband | :partner | :mother | :father
      and pensioner.death.on < birth.on {
    return :spouse_or_parent_not_yet_born
  }

  none
}

// A child is born too long after a parent's death to be theirs.
pub fn posthumous_child_mistake(
  relative: Relative,
  pensioner: Pensioner,
  relatives: [Relative],
  by_name: Map<Text, Size>,
) -> Mistake? {
  proved require indexes_the_names(by_name, relatives)
  claim (result is none)
    == is_born_within_300_days_of_each_parents_death(relative, pensioner, relatives)

  if relative.relation.role != :child { return none }
  birth = try relative.birth
  if is_too_late(birth, pensioner.death) { return :child_too_late_for_pensioner }
  parent = try by_name.get(name_key(try relative.other_parent))
  if is_too_late(birth, try relatives[parent].death) {
    :child_too_late_for_other_parent
  } else {
    none
  }
}

fn is_too_late(birth: Event, parents_death: Event) -> Bool {
  days_between(parents_death.on, birth.on) > max_days_to_birth
}

pub fn parent_who_is_no_older(
  child: Relative,
  relatives: [Relative],
  by_name: Map<Text, Size>,
) -> Name? {
  proved require indexes_the_names(by_name, relatives)
  claim (result is none) == is_younger_than_parent(child, relatives)

  parent = relatives[try by_name.get(name_key(try child.other_parent))]
  if (try child.birth).on <= (try parent.birth).on { parent.name } else { none }
}

// Only a child or a sibling can be unborn on a day of the pension.
pub spec fn is_unborn_only_if_child_or_sibling(relative: Relative, pensioner: Pensioner) -> Bool {
  if relative.birth is some(birth) and pensioner.death.on < birth.on {
    relative.relation is :son | :daughter | :brother | :sister
  }
}

// No son or daughter is born more than 300 days after either parent's death, certified or not.
pub spec fn is_born_within_300_days_of_each_parents_death(
  relative: Relative,
  pensioner: Pensioner,
  relatives: [Relative],
) -> Bool {
  opaque
  if relative.relation is :son | :daughter and relative.birth is some(birth) {
    birth.on.day_number() <= pensioner.death.on.day_number() + 300 and every other in relatives {
      if relative.other_parent is some(parent)
          and is_same_name(parent, other.name)
          and other.death is some(death) {
        birth.on.day_number() <= death.on.day_number() + 300
      }
    }
  }
}

pub spec fn is_younger_than_parent(relative: Relative, relatives: [Relative]) -> Bool {
  opaque
  if relative.birth is some(birth) and relative.other_parent is some(parent) {
    every other in relatives {
      if is_same_name(parent, other.name) and other.birth is some(parents) { parents.on < birth.on }
    }
  }
}
