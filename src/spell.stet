// Cuts a month into spells: runs of days with the same rate, relief and decision.
import time { Date }
import ./allotment { best_share, is_never_exceeded }
import ./decision { Decision, decide, standings_in }
import ./eligibility { judge }
import ./facts { Event, Pensioner, Rate, Relative, Rupees }
import ./family { Family }
import ./scheme { Relief, ReliefPercent, Scheme }
import ./share { Share }
import ./timeline { turning_points }

// A spell starts on its decision's day.
pub type Spell {
  pub readonly days: Size,
  pub readonly monthly: Rupees,
  pub readonly relief: ReliefPercent,
  pub readonly decision: Decision,
  pub readonly best_shares: List<Share>,  // the most that each relative could be due
}
  claim are_never_exceeded(@best_shares, @decision)

pub spec fn are_never_exceeded(shares: [Share], decision: Decision) -> Bool {
  shares.size == decision.findings.size and every person, share in shares {
    is_never_exceeded(share, standings_in(decision.findings), person)
  }
}

// The days on which anything can change. The rates and reliefs are in order.
pub type Schedule { changes: Set<Date>, rates: List<Rate>, reliefs: List<Relief> }

pub fn Schedule.new(scheme: Scheme, family: Family) -> Schedule {
  rates = family.pensioner.rates.sorted_by(rate => rate.from)
  reliefs = scheme.relief.sorted_by(relief => relief.from)
  var changes = Set.of(turning_points(scheme, family))
  changes.extend(rates.map(rate => rate.from) + reliefs.map(relief => relief.from))
  Schedule { changes, rates, reliefs }
}

pub fn Schedule.rate_on(self, day: Date) -> Rupees? {
  @rates[..@rates.partition_point(rate => rate.from <= day)].last()?.monthly
}

fn Schedule.relief_on(self, day: Date) -> ReliefPercent {
  @reliefs[..@reliefs.partition_point(relief => relief.from <= day)].last()?.percent else 0
}

// `days` are consecutive, and none is before the pension's first day or its first rate.
pub fn Schedule.spells(self, scheme: Scheme, family: Family, days: [Date]) -> List<Spell> {
  claim every spell in result { spell.decision.findings.size == family.relatives.size }

  var spells = List<Spell>()
  for day in days {
    if not spells.is_empty() and not @changes.has(day) {
      spells[spells.size - 1].days += 1
      continue
    }

    monthly = @rate_on(day) else panic("a rate lasts until the next one starts")
    decision = decide(scheme, family, day) catch _ { panic("a spell is after the death") }
    best_shares = best_shares_in(decision, scheme, family)
    spells.push(Spell { days: 1, monthly, relief: @relief_on(day), decision, best_shares })
  }

  spells
}

// A rejection rules someone out on the earlier days too, if the pensioner's death certificate is
// all that they lack. But no pending claim can succeed without that certificate, and it would make
// them eligible again. Until it comes, anyone else's claim may fail, so they could be due
// everything.
fn best_shares_in(decision: Decision, scheme: Scheme, family: Family) -> List<Share> {
  claim are_never_exceeded(result, decision)

  standings = decision.findings.map(finding => finding.standing)
  List.filled_by(standings.size, person => {
    if awaits_only_the_death_certificate(
      family.relatives[person],
      scheme,
      family.pensioner,
      decision.on,
    ) {
      Share.one_in(1)
    } else {
      best_share(standings, person)
    }
  })
}

fn awaits_only_the_death_certificate(
  relative: Relative,
  scheme: Scheme,
  pensioner: Pensioner,
  on: Date,
) -> Bool {
  if pensioner.death.certified { return false }
  once_certified = Pensioner {
    name: pensioner.name,
    death: Event { ..pensioner.death, certified: true },
  }

  scheme.groups.any(
    group => group.classes.any(
      class => class.relations.has(relative.relation)
        and judge(relative, class, once_certified, on) is :eligible
    )
  )
}
