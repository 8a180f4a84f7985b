// The library's entry point: decides a family's pension for one day.
import time { Date }
import ./allotment { Award, Standing, allot, keeps_the_order, never_overpays, totals_the_pension }
import ./eligibility { Verdict, is_documented, judge }
import ./facts { Name, Relative, earliest_date }
import ./family { Family }
import ./priority { Place }
import ./scheme { Class, Scheme }

// How a relative fares in one class that's open to their relation.
pub data Assessment { class: Name, place: Place, verdict: Verdict }

pub data Finding {
  name: Name,
  assessments: List<Assessment>,  // in the scheme's order
  award: Award,
}

// There's a finding for each of the family's relatives, in the same order.
pub type Decision { pub readonly on: Date, pub readonly findings: List<Finding> }

pub data TooEarly { died: Date }

pub TooEarly is Shown {
  fn text(self) -> Text {
    "the survivor's pension starts only after the death on {@died}"
  }
}

pub fn decide(scheme: Scheme, family: Family, on: Date) -> Decision {
  died = family.pensioner.death.on
  if on <= died { fail TooEarly { died } }

  assessed = family.relatives.map(relative => assess(scheme, family, relative, on))
  awards = allot(assessed.map(assessments => standing_from(assessments)))
  findings = List.filled_by(assessed.size, person => Finding {
    name: family.relatives[person].name,
    assessments: assessed[person],
    award: awards[person],
  })

  Decision { on, findings }
}

fn assess(scheme: Scheme, family: Family, relative: Relative, on: Date) -> List<Assessment> {
  // Branch 0 is for those who are related through the pensioner alone.
  own_branch = if family.branch_head(relative) is some(head) { head + 1 } else { 0 }

  var assessments = List<Assessment>()
  for group_index, group in scheme.groups {
    for class_index, class in group.classes {
      if not class.relations.has(relative.relation) { continue }
      place = Place {
        group: group_index,
        branch: if group.branches == :separate { own_branch } else { 0 },
        class: class_index,
        seniority: seniority(relative, class),
      }

      verdict = judge(relative, class, family.pensioner, on)
      assessments.push(Assessment { class: class.name, place, verdict })
    }
  }

  assessments
}

// Someone with no date of birth might be the eldest, so nobody in their class may go before them.
fn seniority(relative: Relative, class: Class) -> Int {
  match class.order {
    :together => 0
    :eldest_first => (relative.birth?.on else earliest_date).day_number()
  }
}

pub fn standing_from(assessments: [Assessment]) -> Standing {
  Standing {
    claimed: assessments.first_where(each => each.verdict is not :ineligible(_))?.place,
    proven: assessments.first_where(each => each.verdict is :eligible)?.place,
  }
}

pub fn Finding.standing(self) -> Standing { standing_from(@assessments) }
