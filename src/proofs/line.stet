// Proves that those who are paid are those who are first in line, by matching bids to assessments.
part of decision

spec fn bid_at(person: Int, place: Place) -> Bid {
  Bid { person, group: place.group, class: place.class }
}

spec fn is_assessed_at(findings: [Finding], person: Int, place: Place) -> Bool {
  findings.get(person) is some(finding) and finding.assessments.any(each => each.place == place)
}

spec fn has_claim_ahead(findings: [Finding], person: Int, place: Place) -> Bool {
  any other, finding in findings {
    other != person and finding.standing.claimed is some(rival) and rival.is_ahead_of(place)
  }
}

proof fn bids_compare_as_places(
  findings: [Finding],
  scheme: Scheme,
  family: Family,
  on: Date,
  a: Int,
  at_a: Place,
  b: Int,
  at_b: Place,
) {
  require are_findings_for(findings, scheme, family, on)
  require is_assessed_at(findings, a, at_a), is_assessed_at(findings, b, at_b)
  claim goes_before(bid_at(a, at_a), bid_at(b, at_b), scheme, family) == at_a.is_ahead_of(at_b)

  two_places_are_right(family.relatives[a], at_a, family.relatives[b], at_b, scheme, family)
}

// A person's own places are in one line, so their standing is at least as good as any bid of
// theirs.
proof fn place_of_bid(findings: [Finding], scheme: Scheme, family: Family, on: Date, bid: Bid) {
  require are_findings_for(findings, scheme, family, on)
  require is_live(bid, scheme, family, on) or is_proven(bid, scheme, family, on)
  claim findings[bid.person].assessments.first_where(each => bid_at(bid.person, each.place) == bid)
      is some(assessment)
    and is_as_good(findings[bid.person].standing.claimed, assessment.place)
    and (if is_proven(bid, scheme, family, on) {
      is_as_good(findings[bid.person].standing.proven, assessment.place)
    })

  finding = findings[bid.person]
  relative = family.relatives[bid.person]
  prove is_finding_for(finding, scheme, family, relative, on)
  prove is_no_later(finding.standing.claimed, bid.group, bid.class)
  prove if is_proven(bid, scheme, family, on) {
    is_no_later(finding.standing.proven, bid.group, bid.class)
  }

  bids_of_standing(findings, scheme, family, on, bid.person)

  // The branch is the same in each class of a group, so only the scheme's order tells these apart.
  prove every a in finding.assessments {
    every b in finding.assessments {
      if is_no_later(a.place, b.place.group, b.place.class) { is_as_good(a.place, b.place) }
    }
  }
}

proof fn bids_of_standing(
  findings: [Finding],
  scheme: Scheme,
  family: Family,
  on: Date,
  person: Int,
) {
  require are_findings_for(findings, scheme, family, on), 0 <= person < findings.size
  claim if findings[person].standing.claimed is some(place) {
    is_assessed_at(findings, person, place) and is_live(bid_at(person, place), scheme, family, on)
  }

  claim if findings[person].standing.proven is some(place) {
    is_assessed_at(findings, person, place) and is_proven(bid_at(person, place), scheme, family, on)
  }
}

proof fn waits_behind_a_claim(
  findings: [Finding],
  scheme: Scheme,
  family: Family,
  on: Date,
  person: Int,
  place: Place,
) {
  require are_findings_for(findings, scheme, family, on), is_assessed_at(findings, person, place)
  claim must_wait(bid_at(person, place), scheme, family, on)
    == has_claim_ahead(findings, person, place)

  prove every rival: Bid {
    if rival.person != person
        and is_live(rival, scheme, family, on)
        and goes_before(rival, bid_at(person, place), scheme, family) {
      has_claim_ahead(findings, person, place)
    }
  } by {
    place_of_bid(findings, scheme, family, on, rival)
    if findings[rival.person].assessments.first_where(
      each => bid_at(rival.person, each.place) == rival
    ) is some(assessment) {
      bids_compare_as_places(
        findings, scheme, family, on, rival.person, assessment.place, person, place,
      )
    }
  }

  prove every other, finding in findings {
    if other != person and finding.standing.claimed is some(rival) and rival.is_ahead_of(place) {
      must_wait(bid_at(person, place), scheme, family, on)
    }
  } by {
    bids_of_standing(findings, scheme, family, on, other)
    if finding.standing.claimed is some(claimed) {
      bids_compare_as_places(findings, scheme, family, on, other, claimed, person, place)
    }
  }
}

proof fn first_if_no_claim_is_ahead(
  findings: [Finding],
  scheme: Scheme,
  family: Family,
  on: Date,
  person: Int,
) {
  require are_findings_for(findings, scheme, family, on), 0 <= person < findings.size
  claim is_first_in_line(person, scheme, family, on)
    == (findings[person].standing.proven is some(place)
      and not has_claim_ahead(findings, person, place))

  if findings[person].standing.proven is some(place) {
    waits_behind_a_claim(findings, scheme, family, on, person, place)
  }

  // A later class can't be first in line unless the proven one is.
  prove every bid: Bid {
    if bid.person == person
        and is_proven(bid, scheme, family, on)
        and not must_wait(bid, scheme, family, on) {
      findings[person].standing.proven is some(place)
        and not has_claim_ahead(findings, person, place)
    }
  }
}

proof fn the_first_in_line_are_paid(findings: [Finding], scheme: Scheme, family: Family, on: Date) {
  require are_findings_for(findings, scheme, family, on)
  require keeps_the_order(standings_in(findings), awards_in(findings))
  claim every person, finding in findings {
    (finding.award.paid.numerator > 0) == is_first_in_line(person, scheme, family, on)
  } by {
    first_if_no_claim_is_ahead(findings, scheme, family, on, person)
  }
}
