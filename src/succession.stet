// Explains a decision: who waits behind whom, who is next in line, and what's holding it up.
//
// A person is given by their position in the decision's findings.
import json { Json }
import ./allotment { Award, Standing, allot }
import ./decision { Decision, Finding }
import ./facts { Name }

pub data Payee { name: Name, award: Award }
pub Payee is Json

// Returns those whose claims, proven or pending, keep this person waiting, from the front.
pub fn ahead_of(decision: Decision, person: Size) -> List<Name> {
  standing = decision.findings[person].standing
  place = (standing.proven else standing.claimed) else return []
  ahead = List.filled_by(decision.findings.size, other => other).filter_map(other => {
    rival = try decision.findings[other].standing.claimed
    if other != person and rival.is_ahead_of(place) { (rival, other) } else { none }
  })

  ahead
    .sorted_by(((rival, _)) => (rival.group, rival.branch, rival.class, rival.seniority))
    .map(((_, other)) => decision.findings[other].name)
}

// Returns those who would gain if this person stopped qualifying on the decision's day, each with
// the whole award that they'd then have.
pub fn next_in_line(decision: Decision, person: Size) -> List<Payee> {
  var standings = decision.findings.map(finding => finding.standing)
  standings[person] = Standing { claimed: none, proven: none }

  var gainers = List<Payee>()
  for other, award in allot(standings) {
    finding = decision.findings[other]
    if other != person and award != finding.award {
      gainers.push(Payee { name: finding.name, award })
    }
  }

  gainers
}

// Returns the documents that this person lacks for any class better than the one that's proven.
pub fn missing_documents(finding: Finding) -> List<Text> {
  var documents = List<Text>()
  for assessment in finding.assessments {
    match assessment.verdict {
      :eligible => break
      :pending(missing) => for document in missing { documents.push_unique(document) }
      :ineligible(_) => {}
    }
  }

  documents
}

// Says whether this person's missing documents could change who is paid now. They can't if someone
// ahead is already proven, or if the person has all that a better class would give them.
pub fn is_holding_up(decision: Decision, person: Size) -> Bool {
  Finding { standing, award, .. } = decision.findings[person]
  place = standing.claimed else return false
  if standing.proven == place { return false }
  if not award.paid.is_nothing() { return not award.held.is_nothing() }
  not decision.findings.any(
    other => other.standing.proven is some(rival) and rival.is_ahead_of(place)
  )
}
