// Judges one relative against one class of a scheme, on one day.
import time { Date }
import ./conditions { judge_the_facts }
import ./facts { Pensioner, Relative }
import ./grounds { is_barred_by_marriage, is_documented, is_established, is_missing, is_rejection }
import ./names { has_no_repeats, is_listed }
import ./rejection { is_ruled_out, is_ruled_out_by_the_facts, settle_if_rejected }
import ./scheme { Class }
import ./verdict { Reason, Verdict }

pub fn judge(relative: Relative, class: Class, pensioner: Pensioner, on: Date) -> Verdict {
  // In a Family, nobody has ties.
  claim if relative.has_no_ties() { is_right_verdict(result, relative, class, pensioner, on) }

  // These say less than that, but hold even with ties, which a caller's own Relative may have.
  claim if result is :eligible { is_documented(relative, class, pensioner, on) }
  claim if result is :pending(missing) { missing.size > 0 and has_no_repeats(missing) }
  claim if result is :ineligible(reasons) {
    reasons.size > 0
      and reasons.all(
        reason => is_established(reason, relative, class, on) or is_rejection(reason, relative)
      )
  }

  // The claims above trust the rule for which marital changes count. This one doesn't use it.
  claim if result is :eligible { not is_barred_by_marriage(relative, class, on) }

  settle_if_rejected(judge_the_facts(relative, class, pensioner, on), relative)
}

// A claim is pending only if it's neither documented nor ruled out. The reasons and the missing
// documents that are given are all true, and none is left out.
pub spec fn is_right_verdict(
  verdict: Verdict,
  relative: Relative,
  class: Class,
  pensioner: Pensioner,
  on: Date,
) -> Bool {
  opaque
  (verdict is :eligible) == is_documented(relative, class, pensioner, on)
    and (verdict is :ineligible(_)) == is_ruled_out(relative, class, pensioner, on)
    and match verdict {
      :eligible => true
      :pending(missing) => missing.size > 0
        and has_no_repeats(missing)
        and (every document in missing { is_missing(document, relative, class, pensioner, on) })
        and every document: Text {
          if is_missing(document, relative, class, pensioner, on) { is_listed(document, missing) }
        }
      :ineligible(reasons) => every reason: Reason {
        reasons.has(reason)
          == if is_ruled_out_by_the_facts(relative, class, on) {
            is_established(reason, relative, class, on)
          } else {
            is_rejection(reason, relative)
          }
      }
    }
}
