part of decision

spec fn is_placed(place: Place, scheme: Scheme, family: Family, relative: Relative) -> Bool {
  opaque
  scheme.groups.get(place.group) is some(group)
    and group.classes.get(place.class) is some(class)
    and place.branch
      == (if group.branches == :separate { branch_number(family, relative) } else { 0 })
    and place.seniority == seniority(relative, class)
}

spec fn branch_number(family: Family, relative: Relative) -> Int {
  head = family.relatives.find_where(other => is_same_name(other.name, family.head_name(relative)))
  if head is some(position) { position + 1 } else { 0 }
}

proof fn two_places_are_right(
  a: Relative,
  at_a: Place,
  b: Relative,
  at_b: Place,
  scheme: Scheme,
  family: Family,
) {
  require family.relatives.has(a), is_placed(at_a, scheme, family, a)
  require family.relatives.has(b), is_placed(at_b, scheme, family, b)
  claim compare_rightly(a, at_a, b, at_b, scheme, family)

  if a.birth is some(first) and b.birth is some(second) {
    time.epoch_day_is_monotonic(first.on, second.on)
  }
}

proof fn places_are_right(findings: [Finding], scheme: Scheme, family: Family, on: Date) {
  require are_findings_for(findings, scheme, family, on)
  claim places_follow_the_family(findings, scheme, family)

  prove every person, finding in findings {
    every other, rival in findings {
      every a in finding.assessments {
        every b in rival.assessments {
          compare_rightly(
            family.relatives[person],
            a.place,
            family.relatives[other],
            b.place,
            scheme,
            family,
          )
        }
      }
    }
  } by {
    two_places_are_right(
      family.relatives[person],
      a.place,
      family.relatives[other],
      b.place,
      scheme,
      family,
    )
  }
}

proof fn finding_is_right(
  finding: Finding,
  scheme: Scheme,
  family: Family,
  relative: Relative,
  on: Date,
) {
  require finding.name == relative.name, sums_up(finding.standing, finding.assessments)
  require are_assessments_of(finding.assessments, scheme, family, relative, on)
  claim is_finding_for(finding, scheme, family, relative, on)
}

proof fn only_the_documented_are_paid(
  findings: [Finding],
  scheme: Scheme,
  family: Family,
  on: Date,
) {
  require are_findings_for(findings, scheme, family, on)
  require keeps_the_order(standings_in(findings), awards_in(findings))
  claim pays_only_the_documented(findings, scheme, family, on)
}

proof fn nobody_married_is_paid_as_single(
  findings: [Finding],
  scheme: Scheme,
  family: Family,
  on: Date,
) {
  require family.pensioner.death.on < on, are_findings_for(findings, scheme, family, on)
  require keeps_the_order(standings_in(findings), awards_in(findings))
  claim pays_nobody_married_as_single(findings, scheme, family, on)

  prove every relative in family.relatives {
    every class: Class {
      if is_shown_married(relative, on)
          and is_documented(relative, class, family.pensioner, on)
          and class.marital_statuses is some(allowed) {
        allowed.has(:married)
      }
    }
  } by {
    counts_as_married(relative, family.pensioner, on)
  }
}

// Someone who is rejected is pending in no class, so their claimed place is their proven one.
proof fn nothing_is_held_for_the_rejected(
  findings: [Finding],
  scheme: Scheme,
  family: Family,
  on: Date,
) {
  require are_findings_for(findings, scheme, family, on)
  require holds_the_rest(standings_in(findings), awards_in(findings))
  claim holds_nothing_for_the_rejected(findings, family)

  prove every person, relative in family.relatives {
    if relative.rejection is some(order) and order.certified {
      findings[person].award.held.numerator == 0
    }
  } by {
    finding = findings[person]
    prove is_finding_for(finding, scheme, family, relative, on)
    prove finding.standing.claimed == finding.standing.proven
  }
}
