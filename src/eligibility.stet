// Judges one relative against one class of a scheme, on one day.
import time { Date }
import ./conditions { judge_the_facts }
import ./facts { Event, Pensioner, Relative }
import ./grounds { is_barred_by_marriage, is_documented, is_established, is_missing, is_rejection }
import ./names { has_no_repeats, is_listed }
import ./scheme { Class }
import ./verdict { Reason, Verdict }

pub fn judge(relative: Relative, class: Class, pensioner: Pensioner, on: Date) -> Verdict {
  // In a Family, nobody has ties.
  claim if relative.has_no_ties() { is_right_verdict(result, relative, class, pensioner, on) }

  // These say less than that, but hold even with ties, which a caller's own Relative may have.
  claim if result is :eligible { is_documented(relative, class, pensioner, on) }
  claim if result is :pending(missing) { missing.size > 0 and has_no_repeats(missing) }
  claim if result is :ineligible(reasons) {
    reasons.size > 0
      and reasons.all(
        reason => is_established(reason, relative, class, on) or is_rejection(reason, relative)
      )
  }

  // The claims above trust the rule for which marital changes count. This one doesn't use it.
  claim if result is :eligible { not is_barred_by_marriage(relative, class, on) }

  verdict = judge_the_facts(relative, class, pensioner, on)

  // The documents will never come, so the order settles the days before its date too.
  if verdict is :pending(_) and relative.rejection is some(order) and order.certified {
    return :ineligible([:rejected(order.on)])
  }

  verdict
}

// Returns the documents that the class would be waiting for, but for an order with a later date.
pub fn lacking_in_class(
  relative: Relative,
  class: Class,
  pensioner: Pensioner,
  on: Date,
) -> List<Text> {
  claim if relative.has_no_ties() {
    (result.size > 0) == is_settled_by_order(relative, class, pensioner, on)
      and (every document in result { is_missing(document, relative, class, pensioner, on) })
      and every document: Text {
        if result.size > 0 and is_missing(document, relative, class, pensioner, on) {
          is_listed(document, result)
        }
      }
  }

  some(Event { certified: true, .. }) = relative.rejection else return []
  if judge_the_facts(relative, class, pensioner, on) is :pending(missing) { missing } else { [] }
}

// A claim is pending only if it's neither documented nor ruled out. The reasons and the missing
// documents that are given are all true, and none is left out.
pub spec fn is_right_verdict(
  verdict: Verdict,
  relative: Relative,
  class: Class,
  pensioner: Pensioner,
  on: Date,
) -> Bool {
  opaque
  (verdict is :eligible) == is_documented(relative, class, pensioner, on)
    and (verdict is :ineligible(_)) == is_ruled_out(relative, class, pensioner, on)
    and match verdict {
      :eligible => true
      :pending(missing) => missing.size > 0
        and has_no_repeats(missing)
        and (every document in missing { is_missing(document, relative, class, pensioner, on) })
        and every document: Text {
          if is_missing(document, relative, class, pensioner, on) { is_listed(document, missing) }
        }
      :ineligible(reasons) => every reason: Reason {
        reasons.has(reason)
          == if is_barred(relative, class, on) {
            is_established(reason, relative, class, on)
          } else {
            is_rejection(reason, relative)
          }
      }
    }
}

// Before its date, a certified rejection rules out only a claim that isn't documented.
pub spec fn is_ruled_out(relative: Relative, class: Class, pensioner: Pensioner, on: Date) -> Bool {
  opaque
  is_barred(relative, class, on)
    or (relative.rejection is some(order)
      and order.certified
      and not is_documented(relative, class, pensioner, on))
}

// An order with a later date is all that rules this person out.
pub spec fn is_settled_by_order(
  relative: Relative,
  class: Class,
  pensioner: Pensioner,
  on: Date,
) -> Bool {
  is_ruled_out(relative, class, pensioner, on) and not is_barred(relative, class, on)
}

pub spec fn is_barred(relative: Relative, class: Class, on: Date) -> Bool {
  opaque
  any reason: Reason { is_established(reason, relative, class, on) }
}
