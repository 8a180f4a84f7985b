// What a certified rejection does to the days before its date. From its date on, it's a fact like
// any other, and conditions.stet deals with it.
//
// The missing documents of a rejected claim will never come, so the order settles each earlier day
// on which the claim would be pending. That has two consequences for an account: it has to say what
// was lacking, and it mustn't recover what the pensioner's death certificate could still make due.
import time { Date }
import ./allotment { Standing, best_share, is_never_exceeded }
import ./conditions { judge_the_facts }
import ./facts { Event, Pensioner, Relative }
import ./family { Family }
import ./grounds { is_documented, is_established, is_missing }
import ./names { has_no_repeats, is_listed, without_repeats }
import ./scheme { Class, Scheme }
import ./share { Share }
import ./verdict { Reason, Verdict }

fn order_date(relative: Relative) -> Date? {
  if relative.rejection is some(order) and order.certified { order.on } else { none }
}

// `verdict` goes by the facts alone. Someone who is eligible stays so until the order's date.
pub fn settle_if_rejected(take verdict: Verdict, relative: Relative) -> Verdict {
  if verdict is :pending(_) and order_date(relative) is some(day) {
    return :ineligible([:rejected(day)])
  }

  verdict
}

// Returns the documents for each class in which this person would be pending but for the order,
// whoever is ahead of them.
pub fn lacking_before_rejection(
  relative: Relative,
  scheme: Scheme,
  pensioner: Pensioner,
  on: Date,
) -> List<Text> {
  claim has_no_repeats(result)
  claim if relative.has_no_ties() {
    every document in result { is_lacking(document, relative, scheme, pensioner, on) }
  }

  claim every group in scheme.groups {
    every class in group.classes { explains(result, relative, class, pensioner, on) }
  }

  if order_date(relative) is none { return [] }
  classes = scheme.classes_open_to(relative.relation)
  var documents = List<Text>()
  for at, open in classes {
    invariant if relative.has_no_ties() {
      every document in documents { is_lacking(document, relative, scheme, pensioner, on) }
    }

    invariant every done in classes[..at] {
      explains(documents, relative, done.class, pensioner, on)
    }

    documents.append(lacking_in_class(relative, open.class, pensioner, on))
  }

  named_once = without_repeats(documents)
  prove every open in classes { explains(named_once, relative, open.class, pensioner, on) }
  named_once
}

// Returns the documents that the class would be waiting for, but for an order with a later date.
fn lacking_in_class(
  relative: Relative,
  class: Class,
  pensioner: Pensioner,
  on: Date,
) -> List<Text> {
  proved require order_date(relative) is not none
  claim if relative.has_no_ties() {
    (result.size > 0) == is_ruled_out_by_a_later_order(relative, class, pensioner, on)
      and (every document in result { is_missing(document, relative, class, pensioner, on) })
      and every document: Text {
        if result.size > 0 and is_missing(document, relative, class, pensioner, on) {
          is_listed(document, result)
        }
      }
  }

  if judge_the_facts(relative, class, pensioner, on) is :pending(missing) { missing } else { [] }
}

// Returns the most that each relative could be due on this day, given their standings. Someone
// who could be revived could be due everything, since until the pensioner's
// death is certified every other claim may fail.
pub fn best_shares_of(
  standings: [Standing],
  scheme: Scheme,
  family: Family,
  on: Date,
) -> List<Share> {
  claim result.size == standings.size
    and every person, share in result { is_never_exceeded(share, standings, person) }

  List.filled_by(standings.size, person => {
    if could_be_revived(family.relatives[person], scheme, family.pensioner, on) {
      Share.one_in(1)
    } else {
      best_share(standings, person)
    }
  })
}

// The pensioner's death certificate is the one missing document that may still come after an order,
// since every other claim needs it too. If it's all that this person lacks, it makes them eligible.
fn could_be_revived(relative: Relative, scheme: Scheme, pensioner: Pensioner, on: Date) -> Bool {
  if pensioner.death.certified or order_date(relative) is none { return false }
  once_certified = Pensioner {
    name: pensioner.name,
    death: Event { ..pensioner.death, certified: true },
  }

  scheme.classes_open_to(relative.relation)
    .any(open => judge_the_facts(relative, open.class, once_certified, on) is :eligible)
}

// There are two ways to be ruled out of a class, and they never both hold.
pub spec fn is_ruled_out(relative: Relative, class: Class, pensioner: Pensioner, on: Date) -> Bool {
  opaque
  is_ruled_out_by_the_facts(relative, class, on)
    or is_ruled_out_by_a_later_order(relative, class, pensioner, on)
}

// An order whose date has come is one of these facts.
pub spec fn is_ruled_out_by_the_facts(relative: Relative, class: Class, on: Date) -> Bool {
  opaque
  any reason: Reason { is_established(reason, relative, class, on) }
}

// The claim would be pending, but for a certified order.
pub spec fn is_ruled_out_by_a_later_order(
  relative: Relative,
  class: Class,
  pensioner: Pensioner,
  on: Date,
) -> Bool {
  relative.rejection is some(order)
    and order.certified
    and not is_documented(relative, class, pensioner, on)
    and not is_ruled_out_by_the_facts(relative, class, on)
}

spec fn is_lacking(
  document: Text,
  relative: Relative,
  scheme: Scheme,
  pensioner: Pensioner,
  on: Date,
) -> Bool {
  any group in scheme.groups {
    any class in group.classes {
      class.relations.has(relative.relation)
        and is_ruled_out_by_a_later_order(relative, class, pensioner, on)
        and is_missing(document, relative, class, pensioner, on)
    }
  }
}

// If a later order rules this person out of the class, all that they lack for it is listed.
spec fn explains(
  documents: [Text],
  relative: Relative,
  class: Class,
  pensioner: Pensioner,
  on: Date,
) -> Bool {
  if relative.has_no_ties()
      and class.relations.has(relative.relation)
      and is_ruled_out_by_a_later_order(relative, class, pensioner, on) {
    documents.size > 0 and every document: Text {
      if is_missing(document, relative, class, pensioner, on) { is_listed(document, documents) }
    }
  }
}
