// Gathers all that a clerk needs from a decision, as data that can be written as JSON.
import json { Json }
import time { Date }
import ./allotment { claimed_places, holds_the_rest, holds_the_rest_for }
import ./decision {
  Finding, are_findings_for, awards_in, class_at, decide, is_finding_for, standings_in, sums_up,
}
import ./facts { Name, Relation }
import ./family { Family }
import ./priority { Place }
import ./scheme { Scheme }
import ./share { Share }
import ./succession {
  Payee, ahead_of, are_holdups, holdups_of, is_held_up_by, is_worth_claiming, next_in_line,
}
import ./verdict { Verdict }

part proofs/report

pub data Report {
  pensioner: Name,
  scheme: Name,
  on: Date,
  recipients: List<Portion> = [],
  held: List<Portion> = [],
  holdups: List<Holdup> = [],
  next_in_line: List<Succession> = [],
  relatives: List<Entry> = [],
}

pub data Portion { name: Name, share: Share, class: Name }
pub data Holdup { name: Name, documents: List<Text> }
pub data Succession { after: Name, successors: List<Payee> }

pub type Status = eligible | pending | ineligible
pub data ClassVerdict { class: Name, verdict: Verdict }

pub data Entry {
  name: Name,
  relation: Relation,
  other_parent: Name?,
  status: Status,
  behind: List<Name>,
  classes: List<ClassVerdict>,
}

pub Report is Json

pub fn report_on(scheme: Scheme, family: Family, on: Date) -> Report {
  claim fails == (on <= family.pensioner.death.on)
  claim if succeeds and decide(scheme, family, on) returns decision {
    result.on == on
      and lists_the_shares(result, decision.findings, scheme)
      and lists_the_holdups(result.holdups, decision.findings, decision.findings.size)
      and lists_the_relatives(result.relatives, decision.findings)
  }

  // No share is held without a document that its claimant can bring.
  claim if succeeds { explains_what_is_held(result) }

  decision = decide(scheme, family, on)
  var report = Report { pensioner: family.pensioner.name, scheme: scheme.name, on }
  for person, finding in decision.findings {
    invariant lists_the_shares(report, decision.findings[..person], scheme)
    invariant lists_the_holdups(report.holdups, decision.findings, person)
    invariant lists_the_relatives(report.relatives, decision.findings[..person])
    invariant explains_what_is_held(report)

    Finding { name, standing, award, .. } = finding
    if not award.paid.is_nothing() {
      report.recipients.push(Portion {
        name,
        share: award.paid,
        class: class_name(scheme, standing.proven),
      })
    }

    if not award.held.is_nothing() {
      report.held.push(Portion {
        name,
        share: award.held,
        class: class_name(scheme, standing.claimed),
      })
    }

    documents = holdups_of(decision, person)
    proof held_share_has_a_holdup(documents, decision.findings, person, scheme, family, on)
    if not documents.is_empty() { report.holdups.push(Holdup { name, documents }) }

    if not award.is_nothing() {
      report.next_in_line.push(Succession {
        after: name,
        successors: next_in_line(decision, person),
      })
    }

    report.relatives.push(Entry {
      name,
      relation: family.relatives[person].relation,
      other_parent: family.relatives[person].other_parent,
      status: status_of(finding),
      behind: ahead_of(decision, person),
      classes: finding.assessments.map(each => ClassVerdict {
        class: each.class,
        verdict: each.verdict,
      }),
    })
  }

  report
}

fn class_name(scheme: Scheme, awarded: Place?) -> Name {
  place = awarded else panic("only someone with a place has a share")
  scheme.groups[place.group].classes[place.class].name
}

fn status_of(finding: Finding) -> Status {
  claim if sums_up(finding.standing, finding.assessments) {
    (result == :eligible) == finding.assessments.any(each => each.verdict is :eligible)
      and (result == :ineligible) == finding.assessments.all(each => each.verdict is :ineligible(_))
  }

  if finding.standing.proven is not none { return :eligible }
  if finding.standing.claimed is none { :ineligible } else { :pending }
}

// Every payment is listed under the class that's proven, and every held share under the one
// claimed.
pub spec fn lists_the_shares(report: Report, findings: [Finding], scheme: Scheme) -> Bool {
  report.recipients == findings.filter_map(
    each => portion_of(each.name, each.award.paid, each.standing.proven, scheme)
  )
    and report.held == findings.filter_map(
      each => portion_of(each.name, each.award.held, each.standing.claimed, scheme)
    )
}

pub spec fn portion_of(name: Name, share: Share, place: Place?, scheme: Scheme) -> Portion? {
  if share.numerator == 0 { return none }
  Portion { name, share, class: (try class_at(scheme, try place)).name }
}

// Of the first `count` people, just those who have holdups are listed, with all of them.
pub spec fn lists_the_holdups(holdups: [Holdup], findings: [Finding], count: Int) -> Bool {
  count <= findings.size
    and (every holdup in holdups {
      holdup.documents.size > 0
        and any person in 0..count { is_holdup_of(holdup, findings, person) }
    })
    and every person in 0..count {
      are_holdups([], findings, person)
        or holdups.any(holdup => is_holdup_of(holdup, findings, person))
    }
}

pub spec fn is_holdup_of(holdup: Holdup, findings: [Finding], person: Int) -> Bool {
  findings.get(person) is some(finding)
    and holdup.name == finding.name
    and are_holdups(holdup.documents, findings, person)
}

pub spec fn lists_the_relatives(entries: [Entry], findings: [Finding]) -> Bool {
  entries.size == findings.size
    and every person, entry in entries { is_entry_for(entry, findings[person]) }
}

pub spec fn is_entry_for(entry: Entry, finding: Finding) -> Bool {
  opaque
  entry.name == finding.name
    and entry.classes
      == finding.assessments.map(each => ClassVerdict { class: each.class, verdict: each.verdict })
    and (entry.status == :eligible) == finding.assessments.any(each => each.verdict is :eligible)
    and (entry.status == :ineligible)
      == finding.assessments.all(each => each.verdict is :ineligible(_))
}

pub spec fn explains_what_is_held(report: Report) -> Bool {
  every portion in report.held {
    report.holdups.any(holdup => holdup.name == portion.name and holdup.documents.size > 0)
  }
}
