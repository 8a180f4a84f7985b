// Gathers all that a clerk needs from a decision, as data that can be written as JSON.
import json { Json }
import time { Date }
import ./decision { Finding, decide }
import ./eligibility { Verdict }
import ./facts { Name, Relation }
import ./family { Family }
import ./priority { Place }
import ./scheme { Scheme }
import ./share { Share }
import ./succession { Payee, ahead_of, holdups_of, next_in_line }

pub data Report {
  pensioner: Name,
  scheme: Name,
  on: Date,
  recipients: List<Portion> = [],
  held: List<Portion> = [],
  holdups: List<Holdup> = [],
  next_in_line: List<Succession> = [],
  relatives: List<Entry> = [],
}

pub data Portion { name: Name, share: Share, class: Name }
pub data Holdup { name: Name, documents: List<Text> }
pub data Succession { after: Name, successors: List<Payee> }

pub type Status = eligible | pending | ineligible
pub data ClassVerdict { class: Name, verdict: Verdict }

pub data Entry {
  name: Name,
  relation: Relation,
  other_parent: Name?,
  status: Status,
  behind: List<Name>,
  classes: List<ClassVerdict>,
}

pub Report is Json

pub fn report_on(scheme: Scheme, family: Family, on: Date) -> Report {
  decision = decide(scheme, family, on)
  var report = Report { pensioner: family.pensioner.name, scheme: scheme.name, on }
  for person, finding in decision.findings {
    Finding { name, standing, award, .. } = finding
    if not award.paid.is_nothing() {
      report.recipients.push(Portion {
        name,
        share: award.paid,
        class: class_name(scheme, standing.proven),
      })
    }

    if not award.held.is_nothing() {
      report.held.push(Portion {
        name,
        share: award.held,
        class: class_name(scheme, standing.claimed),
      })
    }

    documents = holdups_of(decision, person)
    if not documents.is_empty() { report.holdups.push(Holdup { name, documents }) }

    if not award.is_nothing() {
      report.next_in_line.push(Succession {
        after: name,
        successors: next_in_line(decision, person),
      })
    }

    report.relatives.push(Entry {
      name,
      relation: family.relatives[person].relation,
      other_parent: family.relatives[person].other_parent,
      status: status_of(finding),
      behind: ahead_of(decision, person),
      classes: finding.assessments.map(each => ClassVerdict {
        class: each.class,
        verdict: each.verdict,
      }),
    })
  }

  report
}

fn class_name(scheme: Scheme, awarded: Place?) -> Name {
  place = awarded else panic("only someone with a place has a share")
  scheme.groups[place.group].classes[place.class].name
}

fn status_of(finding: Finding) -> Status {
  if finding.standing.proven is not none { return :eligible }
  if finding.standing.claimed is none { :ineligible } else { :pending }
}
