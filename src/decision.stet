// Decides a family's pension for one day: each relative's verdicts, standing and award.
import time { Date }
import ./allotment {
  Award, Standing, allot, holds_the_rest, is_as_good, keeps_the_order, never_overpays,
  pays_the_worst_outcome, totals_the_pension,
}
import ./eligibility { is_right_verdict, judge }
import ./facts { Name, Relative }
import ./family { Family }
import ./grounds { is_documented }
import ./marital { counts_as_married, is_shown_married }
import ./names { is_same_name }
import ./precedence { Bid, goes_before, is_elder, is_first_in_line, is_live, is_proven, must_wait }
import ./priority { Place }
import ./rejection { is_ruled_out }
import ./scheme { Class, OpenClass, Scheme }
import ./verdict { Verdict }

part proofs/decision, proofs/line

// How a relative fares in one class that's open to their relation.
pub data Assessment { class: Name, place: Place, verdict: Verdict }

pub data Finding {
  name: Name,
  assessments: List<Assessment>,  // in the scheme's order
  standing: Standing,
  award: Award,
}

// There's a finding for each of the family's relatives, in the same order.
pub type Decision { pub readonly on: Date, pub readonly findings: List<Finding> }
  claim keeps_the_order(standings_in(@findings), awards_in(@findings))
  claim never_overpays(standings_in(@findings), awards_in(@findings))
  claim totals_the_pension(standings_in(@findings), awards_in(@findings))
  claim pays_the_worst_outcome(standings_in(@findings), awards_in(@findings))
  claim holds_the_rest(standings_in(@findings), awards_in(@findings))

pub spec fn standings_in(findings: [Finding]) -> [Standing] {
  findings.map(finding => finding.standing)
}

pub spec fn awards_in(findings: [Finding]) -> [Award] { findings.map(finding => finding.award) }

pub data TooEarly { died: Date }

pub TooEarly is Shown {
  fn text(self) -> Text {
    "the survivor's pension starts only after the death on {@died}"
  }
}

pub fn decide(scheme: Scheme, family: Family, on: Date) -> Decision {
  claim fails == (on <= family.pensioner.death.on)
  claim if succeeds {
    result.on == on and are_findings_for(result.findings, scheme, family, on)
  }

  claim if succeeds { places_follow_the_family(result.findings, scheme, family) }
  claim if succeeds {
    pays_only_the_documented(result.findings, scheme, family, on)
  }

  claim if succeeds {
    every person, finding in result.findings {
      (finding.award.paid.numerator > 0) == is_first_in_line(person, scheme, family, on)
    }
  }

  claim if succeeds { holds_nothing_for_the_rejected(result.findings, family) }
  claim if succeeds {
    pays_nobody_married_as_single(result.findings, scheme, family, on)
  }

  died = family.pensioner.death.on
  if on <= died { fail TooEarly { died } }

  assessed = family.relatives.map(relative => assess(scheme, family, relative, on))
  standings = assessed.map(assessments => standing_from(assessments))
  awards = allot(standings)
  findings = List.filled_by(assessed.size, person => Finding {
    name: family.relatives[person].name,
    assessments: assessed[person],
    standing: standings[person],
    award: awards[person],
  })

  prove standings_in(findings) == standings and awards_in(findings) == awards
  prove every person, finding in findings {
    is_finding_for(finding, scheme, family, family.relatives[person], on)
  } by {
    finding_is_right(finding, scheme, family, family.relatives[person], on)
  }

  proof places_are_right(findings, scheme, family, on)
  proof only_the_documented_are_paid(findings, scheme, family, on)
  proof the_first_in_line_are_paid(findings, scheme, family, on)
  proof nothing_is_held_for_the_rejected(findings, scheme, family, on)
  proof nobody_married_is_paid_as_single(findings, scheme, family, on)
  Decision { on, findings }
}

fn assess(scheme: Scheme, family: Family, relative: Relative, on: Date) -> List<Assessment> {
  proved require family.relatives.has(relative)
  claim are_assessments_of(result, scheme, family, relative, on)

  branch = branch_of(family, relative)
  scheme.classes_open_to(relative.relation).map(open => {
    OpenClass { group_index, class_index, class } = open
    place = Place {
      group: group_index,
      branch: if scheme.groups[group_index].branches == :separate { branch } else { 0 },
      class: class_index,
      seniority: seniority(relative, class),
    }

    Assessment { class: class.name, place, verdict: judge(relative, class, family.pensioner, on) }
  })
}

// Branch 0 is for those who are related through the pensioner alone.
fn branch_of(family: Family, relative: Relative) -> Size {
  proved require family.relatives.has(relative)
  claim result == branch_number(family, relative)

  if family.branch_head(relative) is some(head) { head + 1 } else { 0 }
}

// Someone whose birth isn't certified might be the eldest, so nobody in their class may go before
// them.
fn seniority(relative: Relative, class: Class) -> Int {
  match class.order {
    :together => 0
    :eldest_first => if relative.birth is some(birth) and birth.certified {
      birth.on.day_number()
    } else {
      Int.min_value()
    }
  }
}

fn standing_from(assessments: [Assessment]) -> Standing {
  claim sums_up(result, assessments)

  Standing {
    claimed: assessments.first_where(each => each.verdict is not :ineligible(_))?.place,
    proven: assessments.first_where(each => each.verdict is :eligible)?.place,
  }
}

pub spec fn are_findings_for(
  findings: [Finding],
  scheme: Scheme,
  family: Family,
  on: Date,
) -> Bool {
  findings.size == family.relatives.size and every person, finding in findings {
    is_finding_for(finding, scheme, family, family.relatives[person], on)
  }
}

pub spec fn is_finding_for(
  finding: Finding,
  scheme: Scheme,
  family: Family,
  relative: Relative,
  on: Date,
) -> Bool {
  opaque
  finding.name == relative.name
    and are_assessments_of(finding.assessments, scheme, family, relative, on)
    and sums_up(finding.standing, finding.assessments)
    and follows_the_verdicts(finding.standing, scheme, family, relative, on)
}

// There's the right verdict for each class that's open to this relative, in the scheme's order.
pub spec fn are_assessments_of(
  assessments: [Assessment],
  scheme: Scheme,
  family: Family,
  relative: Relative,
  on: Date,
) -> Bool {
  opaque
  are_sound(assessments, scheme, family, relative, on)
    and every group_index, group in scheme.groups {
      covers(assessments, group_index, group.classes, relative)
    }
}

pub spec fn sums_up(standing: Standing, assessments: [Assessment]) -> Bool {
  opaque
  standing.claimed == assessments.first_where(each => each.verdict is not :ineligible(_))?.place
    and standing.proven == assessments.first_where(each => each.verdict is :eligible)?.place
}

// Nobody is paid without all the documents for a class that's open to them.
pub spec fn pays_only_the_documented(
  findings: [Finding],
  scheme: Scheme,
  family: Family,
  on: Date,
) -> Bool {
  opaque
  findings.size == family.relatives.size and every person, relative in family.relatives {
    if findings[person].award.paid.numerator > 0 {
      any group in scheme.groups {
        any class in group.classes {
          class.relations.has(relative.relation)
            and is_documented(relative, class, family.pensioner, on)
        }
      }
    }
  }
}

// No document will come for a claim that's been rejected, so whatever was held for it would stay
// held. The order's date makes no difference to that.
pub spec fn holds_nothing_for_the_rejected(findings: [Finding], family: Family) -> Bool {
  opaque
  findings.size == family.relatives.size and every person, relative in family.relatives {
    if relative.rejection is some(order) and order.certified {
      findings[person].award.held.numerator == 0
    }
  }
}

// Someone whose next change shows that they're married is paid only in a class that's open to the
// married.
pub spec fn pays_nobody_married_as_single(
  findings: [Finding],
  scheme: Scheme,
  family: Family,
  on: Date,
) -> Bool {
  opaque
  findings.size == family.relatives.size and every person, relative in family.relatives {
    if findings[person].award.paid.numerator > 0 and is_shown_married(relative, on) {
      findings[person].standing.proven is some(place)
        and class_at(scheme, place) is some(class)
        and (if class.marital_statuses is some(allowed) { allowed.has(:married) })
    }
  }
}

// In every class that's open to them, someone who isn't ruled out keeps that place or a better one.
// They have a proven place only in a class whose documents they have, and no place at all in one
// that rules them out.
spec fn follows_the_verdicts(
  standing: Standing,
  scheme: Scheme,
  family: Family,
  relative: Relative,
  on: Date,
) -> Bool {
  opaque
  (if standing.proven is some(place) {
    class_at(scheme, place) is some(class)
      and class.relations.has(relative.relation)
      and is_documented(relative, class, family.pensioner, on)
  })
    and (if standing.claimed is some(place) {
      class_at(scheme, place) is some(class)
        and class.relations.has(relative.relation)
        and not is_ruled_out(relative, class, family.pensioner, on)
    })
    and every group_index, group in scheme.groups {
      every class_index, class in group.classes {
        if class.relations.has(relative.relation) {
          (if is_documented(relative, class, family.pensioner, on) {
            is_no_later(standing.proven, group_index, class_index)
          })
            and (is_ruled_out(relative, class, family.pensioner, on)
              or is_no_later(standing.claimed, group_index, class_index))
        }
      }
    }
}

// Any two places compare as the family's own entries say that they should.
pub spec fn places_follow_the_family(findings: [Finding], scheme: Scheme, family: Family) -> Bool {
  opaque
  findings.size == family.relatives.size and every person, finding in findings {
    every other, rival in findings {
      every a in finding.assessments {
        every b in rival.assessments {
          compare_rightly(
            family.relatives[person],
            a.place,
            family.relatives[other],
            b.place,
            scheme,
            family,
          )
        }
      }
    }
  }
}

pub spec fn compare_rightly(
  a: Relative,
  at_a: Place,
  b: Relative,
  at_b: Place,
  scheme: Scheme,
  family: Family,
) -> Bool {
  opaque
  if at_a.group == at_b.group and scheme.groups.get(at_a.group) is some(group) {
    (at_a.branch == at_b.branch) == (group.branches == :pooled or family.are_in_one_branch(a, b))
      and (if at_a.class == at_b.class and group.classes.get(at_a.class) is some(class) {
        (at_a.seniority < at_b.seniority) == (class.order == :eldest_first and is_elder(a, b))
      })
  }
}

pub spec fn class_at(scheme: Scheme, place: Place) -> Class? {
  (try scheme.groups.get(place.group)).classes.get(place.class)
}

spec fn is_no_later(standing: Place?, group: Int, class: Int) -> Bool {
  standing is some(place)
    and (place.group < group or (place.group == group and place.class <= class))
}

spec fn are_sound(
  assessments: [Assessment],
  scheme: Scheme,
  family: Family,
  relative: Relative,
  on: Date,
) -> Bool {
  (every each in assessments {
    class_at(scheme, each.place) is some(class)
      and class.relations.has(relative.relation)
      and is_placed(each.place, scheme, family, relative)
      and each.class == class.name
      and is_right_verdict(each.verdict, relative, class, family.pensioner, on)
  })
    and every later in 0..assessments.size {
      every earlier in 0..later {
        is_no_later(
          assessments[earlier].place,
          assessments[later].place.group,
          assessments[later].place.class,
        )
      }
    }
}

spec fn covers(
  assessments: [Assessment],
  group: Int,
  classes: [Class],
  relative: Relative,
) -> Bool {
  every index, class in classes {
    if class.relations.has(relative.relation) {
      any each in assessments { each.place.group == group and each.place.class == index }
    }
  }
}
