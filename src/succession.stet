// Explains a decision: who waits behind whom, who is next in line, and what's holding it up.
//
// A person is given by their position in the decision's findings.
import json { Json }
import ./allotment { Award, Standing, allot, claimed_places }
import ./decision { Assessment, Decision, Finding, standings_in }
import ./facts { Name }
import ./names { has_no_repeats, is_listed, without_repeats }
import ./priority { Place, is_due, share_due }

pub data Payee { name: Name, award: Award }
pub Payee is Json

// Returns those whose claims, proven or pending, keep this person waiting, from the front.
pub fn ahead_of(decision: Decision, person: Size) -> List<Name> {
  standing = decision.findings[person].standing
  place = (standing.proven else standing.claimed) else return []
  ahead = List.filled_by(decision.findings.size, other => other).filter_map(other => {
    rival = try decision.findings[other].standing.claimed
    if other != person and rival.is_ahead_of(place) { (rival, other) } else { none }
  })

  ahead
    .sorted_by(((rival, _)) => (rival.group, rival.branch, rival.class, rival.seniority))
    .map(((_, other)) => decision.findings[other].name)
}

// Returns those who would gain if this person stopped qualifying on the decision's day, each with
// the whole award that they'd then have.
pub fn next_in_line(decision: Decision, person: Size) -> List<Payee> {
  var standings = decision.findings.map(finding => finding.standing)
  standings[person] = Standing { claimed: none, proven: none }

  var gainers = List<Payee>()
  for other, award in allot(standings) {
    finding = decision.findings[other]
    if other != person and award != finding.award {
      gainers.push(Payee { name: finding.name, award })
    }
  }

  gainers
}

// Returns this person's missing documents that could change what they're paid now.
pub fn holdups_of(decision: Decision, person: Size) -> List<Text> {
  claim are_holdups(result, decision.findings, person)

  var documents = List<Text>()
  assessments = decision.findings[person].assessments
  for at, assessment in assessments {
    invariant every document: Text {
      documents.has(document)
        == assessments[..at].any(each => is_held_up_by(document, each, decision.findings, person))
    }

    if assessment.verdict is :pending(missing)
        and could_gain_from(decision, person, assessment.place) {
      documents.extend(missing)
    }
  }

  without_repeats(documents)
}

// A place is no use to someone if a proven one is ahead of it, even their own, or if they have all
// that it would give them.
fn could_gain_from(decision: Decision, person: Size, place: Place) -> Bool {
  claim result == is_worth_claiming(place, decision.findings, person)

  if decision.findings.any(
    other => other.standing.proven is some(rival) and rival.is_ahead_of(place)
  ) {
    return false
  }

  paid = decision.findings[person].award.paid
  if paid.is_nothing() { return true }
  var places = decision.findings.map(finding => finding.standing.claimed)
  places[person] = place
  share_due(places, person) != paid
}

pub spec fn are_holdups(documents: [Text], findings: [Finding], person: Int) -> Bool {
  opaque
  has_no_repeats(documents)
    and (every document in documents { is_holdup(document, findings, person) })
    and every document: Text {
      if is_holdup(document, findings, person) { is_listed(document, documents) }
    }
}

pub spec fn is_holdup(document: Text, findings: [Finding], person: Int) -> Bool {
  findings.get(person) is some(finding)
    and finding.assessments.any(each => is_held_up_by(document, each, findings, person))
}

pub spec fn is_held_up_by(
  document: Text,
  assessment: Assessment,
  findings: [Finding],
  person: Int,
) -> Bool {
  assessment.verdict is :pending(missing)
    and missing.has(document)
    and is_worth_claiming(assessment.place, findings, person)
}

pub spec fn is_worth_claiming(place: Place, findings: [Finding], person: Int) -> Bool {
  opaque
  finding = findings.get(person) else return false
  upheld = claimed_places(standings_in(findings)).with_item_at(person, place)
  (every other in findings {
    not (other.standing.proven is some(rival) and rival.is_ahead_of(place))
  }) and not (finding.award.paid.numerator > 0 and is_due(finding.award.paid, upheld, person))
}
