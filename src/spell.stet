// Cuts a month into spells: runs of days with the same rate, relief and decision.
import time { Date }
import ./allotment { is_never_exceeded }
import ./decision { Decision, decide, standings_in }
import ./facts { Rate, Rupees }
import ./family { Family }
import ./rejection { best_shares_of }
import ./scheme { Relief, ReliefPercent, Scheme }
import ./share { Share }
import ./timeline { turning_points }

// A spell starts on its decision's day.
pub type Spell {
  pub readonly days: Size,
  pub readonly monthly: Rupees,
  pub readonly relief: ReliefPercent,
  pub readonly decision: Decision,
  pub readonly best_shares: List<Share>,  // the most that each relative could be due
}
  claim are_never_exceeded(@best_shares, @decision)

pub spec fn are_never_exceeded(shares: [Share], decision: Decision) -> Bool {
  shares.size == decision.findings.size and every person, share in shares {
    is_never_exceeded(share, standings_in(decision.findings), person)
  }
}

// The days on which anything can change. The rates and reliefs are in order.
pub type Schedule { changes: Set<Date>, rates: List<Rate>, reliefs: List<Relief> }

pub fn Schedule.new(scheme: Scheme, family: Family) -> Schedule {
  rates = family.pensioner.rates.sorted_by(rate => rate.from)
  reliefs = scheme.relief.sorted_by(relief => relief.from)
  var changes = Set.of(turning_points(scheme, family))
  changes.extend(rates.map(rate => rate.from) + reliefs.map(relief => relief.from))
  Schedule { changes, rates, reliefs }
}

fn Schedule.rate_on(self, day: Date) -> Rupees? {
  @rates[..@rates.partition_point(rate => rate.from <= day)].last()?.monthly
}

fn Schedule.relief_on(self, day: Date) -> ReliefPercent {
  @reliefs[..@reliefs.partition_point(relief => relief.from <= day)].last()?.percent else 0
}

// `days` are consecutive, and none is before the pension's first day or its first rate.
pub fn Schedule.spells(self, scheme: Scheme, family: Family, days: [Date]) -> List<Spell> {
  claim every spell in result { spell.decision.findings.size == family.relatives.size }

  var spells = List<Spell>()
  for day in days {
    if not spells.is_empty() and not @changes.has(day) {
      spells[spells.size - 1].days += 1
      continue
    }

    monthly = @rate_on(day) else panic("a rate lasts until the next one starts")
    decision = decide(scheme, family, day) catch _ { panic("a spell is after the death") }
    standings = decision.findings.map(finding => finding.standing)
    best_shares = best_shares_of(standings, scheme, family, day)
    spells.push(Spell { days: 1, monthly, relief: @relief_on(day), decision, best_shares })
  }

  spells
}
