part of report

// Someone with a held share is first among the claims, in a class where they're still pending.
proof fn held_share_has_a_holdup(
  documents: [Text],
  findings: [Finding],
  person: Int,
  scheme: Scheme,
  family: Family,
  on: Date,
) {
  require are_findings_for(findings, scheme, family, on), 0 <= person < findings.size
  require holds_the_rest(standings_in(findings), awards_in(findings))
  require are_holdups(documents, findings, person)
  claim if findings[person].award.held.numerator > 0 { documents.size > 0 }

  finding = findings[person]
  prove is_finding_for(finding, scheme, family, family.relatives[person], on)
  prove holds_the_rest_for(finding.award, standings_in(findings), person)
  if finding.award.held.numerator > 0
      and finding.assessments.first_where(each => each.verdict is not :ineligible(_))
        is some(best) {
    prove finding.standing.claimed == best.place
    prove best.verdict is :pending(missing) and missing.size > 0
    places = claimed_places(standings_in(findings))
    prove places.with_item_at(person, best.place) == places
    prove is_worth_claiming(best.place, findings, person)
    if best.verdict is :pending(missing) { prove is_held_up_by(missing[0], best, findings, person) }
  }
}
