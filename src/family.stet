// A family whose entries agree with each other, and the branch that each relative is in.
import json { Json }
import ./births {
  impossible_birth_mistake, is_born_within_300_days_of_each_parents_death,
  is_unborn_only_if_child_or_sibling, is_younger_than_parent, parent_who_is_no_older,
  posthumous_child_mistake,
}
import ./certificates {
  early_certificate_mistake, has_certificates_in_order, unclear_certificates_mistake,
}
import ./facts { Name, Pensioner, Relative }
import ./marital { change_outside_life_mistake, change_sequence_mistake, has_every_marriage }
import ./mistakes { InvalidFamily, Mistake }
import ./names { indexes_the_names, is_same_name, name_key }

pub type Family {
  pub readonly pensioner: Pensioner,
  pub readonly relatives: List<Relative>,
  by_name: Map<Text, Size>,
}
  claim every relative in @relatives { relative.has_no_ties() and relative.has_dates_in_order() }
  claim every relative in @relatives { has_certificates_in_order(relative) }
  claim every relative in @relatives { has_known_parent(relative, @pensioner, @relatives) }
  claim every relative in @relatives {
    is_born_within_300_days_of_each_parents_death(relative, @pensioner, @relatives)
  }
  claim every relative in @relatives { is_unborn_only_if_child_or_sibling(relative, @pensioner) }
  claim every relative in @relatives { is_younger_than_parent(relative, @relatives) }
  claim every relative in @relatives { has_every_marriage(relative, @pensioner) }
  claim every relative in @relatives { relative.payments.sum(each => each.amount.units) >= 0 }
  claim @pensioner.rates.all_distinct(rate => rate.from)
  claim indexes_the_names(@by_name, @relatives)
  claim not @by_name.has(name_key(@pensioner.name))

// A child's other parent is the pensioner, or a spouse or partner who is listed. Nobody else has
// one.
spec fn has_known_parent(relative: Relative, pensioner: Pensioner, relatives: [Relative]) -> Bool {
  if relative.other_parent is some(parent) {
    relative.relation is :son | :daughter
      and (is_same_name(parent, pensioner.name)
        or relatives.any(
          other => other.relation is :wife | :husband | :partner
            and is_same_name(parent, other.name)
        ))
  }
}

// Only the first mistake is reported, so the order of the checks decides which one a clerk is told.
pub fn Family.new(take pensioner: Pensioner, take relatives: List<Relative>) -> Family {
  if Set.of(pensioner.rates.map(rate => rate.from)).size < pensioner.rates.size {
    fail InvalidFamily { name: pensioner.name, mistake: :rates_start_together }
  }

  if relatives.first_where(relative => relative.paise_received() < 0) is some(relative) {
    fail InvalidFamily { name: relative.name, mistake: :returned_too_much }
  }

  var by_name = Map<Text, Size>()
  pensioner_key = name_key(pensioner.name)
  for index, relative in relatives {
    key = name_key(relative.name)
    if key == pensioner_key or by_name.has(key) {
      fail InvalidFamily { name: relative.name, mistake: :repeated_name }
    }

    by_name[key] = index
  }

  for index, relative in relatives {
    invariant every done in relatives[..index] { has_known_parent(done, pensioner, relatives) }
    invariant every done in relatives[..index] {
      is_born_within_300_days_of_each_parents_death(done, pensioner, relatives)
    }

    if (parentage_mistake(relative, pensioner, relatives, by_name)
          else own_entry_mistake(relative, pensioner)
          else posthumous_child_mistake(relative, pensioner, relatives, by_name))
        is some(mistake) {
      fail InvalidFamily { name: relative.name, mistake }
    }
  }

  // This comes last, so that a parent whose own dates show the slip is named alone.
  for index, child in relatives {
    invariant every done in relatives[..index] { is_younger_than_parent(done, relatives) }

    if parent_who_is_no_older(child, relatives, by_name) is some(parent) {
      fail InvalidFamily { name: child.name, mistake: :no_younger_than_parent, parent }
    }
  }

  Family { pensioner, relatives, by_name }
}

data Entries { pensioner: Pensioner, relatives: List<Relative> }
Entries is Json

// An unknown field is refused, since a misspelled "death" would otherwise leave someone alive.
pub fn Family.from_json(source: [u8]) -> Family {
  Entries { pensioner, relatives } = json.decode_strict<Entries>(source)
  Family(pensioner, relatives)
}

// Returns the position of the spouse or partner whose branch this relative is in. It's none for
// someone who is related through the pensioner alone.
pub fn Family.branch_head(self, relative: Relative) -> Size? {
  claim if @relatives.has(relative) {
    if result is some(head) {
      head < @relatives.size
        and is_same_name(@relatives[head].name, @head_name(relative))
        and @relatives[head].relation is :wife | :husband | :partner
    } else {
      is_same_name(@pensioner.name, @head_name(relative))
    }
  }

  head = if relative.relation.heads_a_branch() { relative.name } else { try relative.other_parent }
  @by_name.get(name_key(head))
}

// A branch is a spouse or partner with their children. Everyone else is in the pensioner's own.
pub spec fn Family.head_name(self, relative: Relative) -> Name {
  match relative.relation {
    :wife | :husband | :partner => relative.name
    :son | :daughter => relative.other_parent else @pensioner.name
    :mother | :father | :brother | :sister => @pensioner.name
  }
}

pub spec fn Family.are_in_one_branch(self, a: Relative, b: Relative) -> Bool {
  is_same_name(@head_name(a), @head_name(b))
}

// A parent that's left out or misspelled would start a new branch, and take a share from the
// others.
fn parentage_mistake(
  relative: Relative,
  pensioner: Pensioner,
  relatives: [Relative],
  by_name: Map<Text, Size>,
) -> Mistake? {
  proved require indexes_the_names(by_name, relatives)
  claim if result is none { has_known_parent(relative, pensioner, relatives) }

  if relative.relation.role != :child {
    return if relative.other_parent is none { none } else { :not_a_child }
  }

  parent = relative.other_parent else {
    has_branches = relatives.any(other => other.relation.heads_a_branch())
    return if has_branches { :no_other_parent } else { none }
  }

  key = name_key(parent)
  is_known = if by_name.get(key) is some(head) {
    relatives[head].relation.heads_a_branch()
  } else {
    key == name_key(pensioner.name)
  }

  if is_known { none } else { :unknown_other_parent }
}

// These checks don't look at any other relative's entry.
fn own_entry_mistake(relative: Relative, pensioner: Pensioner) -> Mistake? {
  claim if result is none { relative.has_no_ties() and relative.has_dates_in_order() }
  claim if result is none { has_certificates_in_order(relative) }
  claim if result is none { is_unborn_only_if_child_or_sibling(relative, pensioner) }
  claim if result is none { has_every_marriage(relative, pensioner) }

  impossible_birth_mistake(relative, pensioner)
    else change_outside_life_mistake(relative)
    else early_certificate_mistake(relative)
    else change_sequence_mistake(relative, pensioner)
    else unclear_certificates_mistake(relative)
}
