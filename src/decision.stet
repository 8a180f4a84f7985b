// The library's entry point: decides a family's pension for one day.
import time { Date }
import ./allotment { Award, Standing, allot, keeps_the_order, never_overpays, totals_the_pension }
import ./eligibility { Verdict, is_documented, judge }
import ./facts { Name, Relative, earliest_date }
import ./family { Family }
import ./priority { Place }
import ./scheme { Class, Scheme }

// How a relative fares in one class that's open to their relation.
pub data Assessment { class: Name, place: Place, verdict: Verdict }

pub data Finding {
  name: Name,
  assessments: List<Assessment>,  // in the scheme's order
  standing: Standing,
  award: Award,
}

// There's a finding for each of the family's relatives, in the same order.
pub type Decision { pub readonly on: Date, pub readonly findings: List<Finding> }
  claim keeps_the_order(standings_in(@findings), awards_in(@findings))
  claim never_overpays(standings_in(@findings), awards_in(@findings))
  claim totals_the_pension(standings_in(@findings), awards_in(@findings))

spec fn standings_in(findings: [Finding]) -> [Standing] {
  findings.map(finding => finding.standing)
}

spec fn awards_in(findings: [Finding]) -> [Award] { findings.map(finding => finding.award) }

pub data TooEarly { died: Date }

pub TooEarly is Shown {
  fn text(self) -> Text {
    "the survivor's pension starts only after the death on {@died}"
  }
}

pub fn decide(scheme: Scheme, family: Family, on: Date) -> Decision {
  claim fails == (on <= family.pensioner.death.on)
  claim if succeeds {
    result.findings.size == family.relatives.size and every person, relative in family.relatives {
      follows_the_verdicts(result.findings[person].standing, scheme, family, relative, on)
    }
  }

  // Nobody is paid without all the documents for a class that's open to them.
  claim if succeeds {
    every person, relative in family.relatives {
      if result.findings[person].award.paid.numerator > 0 {
        any group in scheme.groups {
          any class in group.classes {
            class.relations.has(relative.relation)
              and is_documented(relative, class, family.pensioner, on)
          }
        }
      }
    }
  }

  died = family.pensioner.death.on
  if on <= died { fail TooEarly { died } }

  assessed = family.relatives.map(relative => assess(scheme, family, relative, on))
  standings = assessed.map(assessments => standing_from(assessments))
  awards = allot(standings)
  findings = List.filled_by(assessed.size, person => Finding {
    name: family.relatives[person].name,
    assessments: assessed[person],
    standing: standings[person],
    award: awards[person],
  })

  prove standings_in(findings) == standings and awards_in(findings) == awards
  Decision { on, findings }
}

fn assess(scheme: Scheme, family: Family, relative: Relative, on: Date) -> List<Assessment> {
  claim are_sound(result, scheme, family, relative, on)
  claim every group_index, group in scheme.groups {
    covers(result, group_index, group.classes, relative)
  }

  branch = branch_of(family, relative)
  var assessments = List<Assessment>()
  for group_index, group in scheme.groups {
    invariant are_sound(assessments, scheme, family, relative, on)
    invariant every each in assessments { each.place.group < group_index }
    invariant every done in 0..group_index {
      covers(assessments, done, scheme.groups[done].classes, relative)
    }

    for class_index, class in group.classes {
      invariant are_sound(assessments, scheme, family, relative, on)
      invariant every each in assessments {
        each.place.group < group_index
          or (each.place.group == group_index and each.place.class < class_index)
      }

      invariant covers(assessments, group_index, group.classes[..class_index], relative)

      if not class.relations.has(relative.relation) { continue }
      place = Place {
        group: group_index,
        branch: if group.branches == :separate { branch } else { 0 },
        class: class_index,
        seniority: seniority(relative, class),
      }

      verdict = judge(relative, class, family.pensioner, on)
      assessments.push(Assessment { class: class.name, place, verdict })
    }
  }

  assessments
}

// Branch 0 is for those who are related through the pensioner alone.
fn branch_of(family: Family, relative: Relative) -> Size {
  if family.branch_head(relative) is some(head) { head + 1 } else { 0 }
}

// Someone with no date of birth might be the eldest, so nobody in their class may go before them.
fn seniority(relative: Relative, class: Class) -> Int {
  match class.order {
    :together => 0
    :eldest_first => (relative.birth?.on else earliest_date).day_number()
  }
}

fn standing_from(assessments: [Assessment]) -> Standing {
  Standing {
    claimed: assessments.first_where(each => each.verdict is not :ineligible(_))?.place,
    proven: assessments.first_where(each => each.verdict is :eligible)?.place,
  }
}

// In every class that's open to them, someone who isn't ruled out keeps that place or a better one.
// They have a proven place only in a class whose documents they have, and no place at all in one
// that rules them out.
spec fn follows_the_verdicts(
  standing: Standing,
  scheme: Scheme,
  family: Family,
  relative: Relative,
  on: Date,
) -> Bool {
  (if standing.proven is some(place) {
    class_at(scheme, place) is some(class)
      and class.relations.has(relative.relation)
      and is_documented(relative, class, family.pensioner, on)
  })
    and (if standing.claimed is some(place) {
      class_at(scheme, place) is some(class)
        and class.relations.has(relative.relation)
        and judge(relative, class, family.pensioner, on) is not :ineligible(_)
    })
    and every group_index, group in scheme.groups {
      every class_index, class in group.classes {
        if class.relations.has(relative.relation) {
          match judge(relative, class, family.pensioner, on) {
            :eligible => is_no_later(standing.proven, group_index, class_index)
            :pending(_) => is_no_later(standing.claimed, group_index, class_index)
            :ineligible(_) => true
          }
        }
      }
    }
}

spec fn class_at(scheme: Scheme, place: Place) -> Class? {
  (try scheme.groups.get(place.group)).classes.get(place.class)
}

spec fn is_no_later(standing: Place?, group: Int, class: Int) -> Bool {
  standing is some(place)
    and (place.group < group or (place.group == group and place.class <= class))
}

spec fn are_sound(
  assessments: [Assessment],
  scheme: Scheme,
  family: Family,
  relative: Relative,
  on: Date,
) -> Bool {
  (every each in assessments {
    class_at(scheme, each.place) is some(class)
      and class.relations.has(relative.relation)
      and each.verdict == judge(relative, class, family.pensioner, on)
      and (if each.verdict is :eligible { is_documented(relative, class, family.pensioner, on) })
  })
    and every later in 0..assessments.size {
      every earlier in 0..later {
        is_no_later(
          assessments[earlier].place,
          assessments[later].place.group,
          assessments[later].place.class,
        )
      }
    }
}

spec fn covers(
  assessments: [Assessment],
  group: Int,
  classes: [Class],
  relative: Relative,
) -> Bool {
  every index, class in classes {
    if class.relations.has(relative.relation) {
      any each in assessments { each.place.group == group and each.place.class == index }
    }
  }
}
