// Says why a certified order rules someone out on a day before its date.
import time { Date }
import ./eligibility { is_settled_by_order, lacking_in_class }
import ./facts { Pensioner, Relative }
import ./grounds { is_missing }
import ./names { has_no_repeats, is_listed, without_repeats }
import ./scheme { Class, Scheme }

// Returns the documents for each class in which this person would be pending but for the order,
// whoever is ahead of them.
pub fn lacking_before_rejection(
  relative: Relative,
  scheme: Scheme,
  pensioner: Pensioner,
  on: Date,
) -> List<Text> {
  claim has_no_repeats(result)
  claim if relative.has_no_ties() {
    every document in result { is_lacking(document, relative, scheme, pensioner, on) }
  }

  claim every group in scheme.groups {
    every class in group.classes { explains(result, relative, class, pensioner, on) }
  }

  var documents = List<Text>()
  for group_index, group in scheme.groups {
    invariant every done in scheme.groups[..group_index] {
      every class in done.classes { explains(documents, relative, class, pensioner, on) }
    }

    for class in group.classes {
      if class.relations.has(relative.relation) {
        documents.append(lacking_in_class(relative, class, pensioner, on))
      }
    }
  }

  without_repeats(documents)
}

spec fn is_lacking(
  document: Text,
  relative: Relative,
  scheme: Scheme,
  pensioner: Pensioner,
  on: Date,
) -> Bool {
  any group in scheme.groups {
    any class in group.classes {
      class.relations.has(relative.relation)
        and is_settled_by_order(relative, class, pensioner, on)
        and is_missing(document, relative, class, pensioner, on)
    }
  }
}

// If a later order rules this person out of the class, all that they lack for it is listed.
spec fn explains(
  documents: [Text],
  relative: Relative,
  class: Class,
  pensioner: Pensioner,
  on: Date,
) -> Bool {
  if relative.has_no_ties()
      and class.relations.has(relative.relation)
      and is_settled_by_order(relative, class, pensioner, on) {
    documents.size > 0 and every document: Text {
      if is_missing(document, relative, class, pensioner, on) { is_listed(document, documents) }
    }
  }
}
