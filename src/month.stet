// Divides one month's pension into what's due, what's held and what's left.
import ./allotment { Award, Units, claimed_places, could_settle_as, is_one_in }
import ./decision { awards_in, standings_in }
import ./facts { Rupees }
import ./money {
  Accrual, MonthLength, TooLarge, amount_in_units, amount_of, finest_whole, is_amount_of,
  is_a_rupee_beside, is_nearest_rupee_to, larger_shares_are_worth_more,
  larger_shares_have_more_units, rupee_is_near_the_exact, units_in,
}
import ./priority { Place, is_due, is_first, parts_for }
import ./rounding { PaiseMonth, is_rounded_from, nearest_rupee }
import ./share { Share }
import ./spell { Spell }

part proofs/month

// `most` is the most that could be due, however the pending claims are settled.
pub data Entitlement { due: Rupees = 0, held: Rupees = 0, most: Rupees = 0 } where due <= most

pub fn Entitlement.plus(self, other: Entitlement) -> Entitlement {
  Entitlement {
    due: @due.checked_add(other.due) else fail TooLarge {},
    held: @held.checked_add(other.held) else fail TooLarge {},
    most: @most.checked_add(other.most) else fail TooLarge {},
  }
}

// There's an entitlement for each of the family's relatives, in the same order.
pub type Division { pub readonly pension: Rupees, pub readonly entitlements: List<Entitlement> }
  claim @entitlements.sum(each => each.due.units + each.held.units) <= @pension.units

pub fn Division.unallotted(self) -> Rupees {
  @pension - @entitlements.sum(each => each.due + each.held)
}

pub spec fn Division.has_no_paise(self) -> Bool {
  @pension.units % 100 == 0
    and every each in @entitlements { each.due.units % 100 == 0 and each.held.units % 100 == 0 }
}

pub fn divide(spells: [Spell], people: Size, length: MonthLength) -> Division {
  proved require spells.all(spell => spell.decision.findings.size == people)
  claim if succeeds {
    is_amount_of(result.pension.units, pension_in(spells), length)
  }

  claim if succeeds {
    result.entitlements.size == people and every person, each in result.entitlements {
      is_entitlement(each, spells, person, length)
        and covers_every_settlement(each, spells, person, length)
    }
  }

  pension = amount_of(spells.map(spell => accrual(spell, Share.one_in(1))), length)
  var entitlements = List<Entitlement>()
  for person in 0..people {
    invariant entitlements.size == person

    entitlements.push(entitlement_of(spells, person, length))
  }

  proof month_is_not_overspent(entitlements, pension.units, spells, length)
  Division { pension, entitlements }
}

pub fn divide_in_rupees(spells: [Spell], people: Size, length: MonthLength) -> Division {
  proved require spells.all(spell => spell.decision.findings.size == people)
  claim if succeeds { result.has_no_paise() }
  claim if succeeds {
    is_nearest_rupee_to(result.pension.units, pension_in(spells), length)
  }

  claim if succeeds {
    result.entitlements.size == people and every person, each in result.entitlements {
      is_a_rupee_beside(each.due.units, paid_in(spells, person), length)
        and is_a_rupee_beside(
          each.due.units + each.held.units,
          paid_in(spells, person) + held_in(spells, person),
          length,
        )
    }
  }

  Division { pension, entitlements } = divide(spells, people, length)
  claimed = amount_of(spells.map(spell => accrual(spell, claimed_share(spell))), length)
  proof claims_are_consistent(entitlements, claimed.units, pension.units, spells, length)
  in_paise = PaiseMonth { pension, claimed, entitlements }
  whole = in_paise.in_whole_rupees()
  proof rupees_are_beside_the_exact(whole, in_paise.entitlements, spells, length)
  proof rupee_is_near_the_exact(pension.units, pension_in(spells), length)
  Division { pension: nearest_rupee(pension), entitlements: whole }
}

fn claimed_share(spell: Spell) -> Share {
  is_claimed = spell.decision.findings.any(finding => finding.standing.claimed is not none)
  if is_claimed { Share.one_in(1) } else { Share.nothing() }
}

// What's held isn't rounded by itself, so that due and held make up what's due if the claim
// succeeds.
fn entitlement_of(spells: [Spell], person: Size, length: MonthLength) -> Entitlement {
  proved require spells.all(spell => person < spell.decision.findings.size)
  claim if succeeds { is_entitlement(result, spells, person, length) }
  claim if succeeds { covers_every_settlement(result, spells, person, length) } by {
    settlements_are_covered(result, spells, person, length)
  }

  paid = spells.map(spell => accrual(spell, spell.decision.findings[person].award.paid))
  held = spells.map(spell => accrual(spell, spell.decision.findings[person].award.held))
  best = spells.map(spell => accrual(spell, spell.best_shares[person]))
  due = amount_of(paid, length)
  Entitlement { due, held: amount_of(paid + held, length) - due, most: amount_of(best, length) }
}

fn accrual(spell: Spell, share: Share) -> Accrual {
  Accrual { days: spell.days, monthly: spell.monthly, relief: spell.relief, share }
}

// Each figure is the exact total of the person's shares on the month's days, rounded down.
pub spec fn is_entitlement(
  entitlement: Entitlement,
  spells: [Spell],
  person: Int,
  length: Int,
) -> Bool {
  opaque
  Entitlement { due, held, most } = entitlement
  (every spell in spells { 0 <= person < spell.decision.findings.size })
    and is_amount_of(due.units, paid_in(spells, person), length)
    and is_amount_of(
      due.units + held.units,
      paid_in(spells, person) + held_in(spells, person),
      length,
    )
    and is_amount_of(most.units, best_in(spells, person), length)
}

pub spec fn share_of(spell: Spell, share: Share) -> Accrual {
  Spell { days, monthly, relief, .. } = spell
  Accrual { days, monthly, relief, share }
}

pub spec fn pension_in(spells: [Spell]) -> [Accrual] {
  spells.map(spell => share_of(spell, Share.one_in(1)))
}

spec fn claimed_in(spells: [Spell]) -> [Accrual] {
  spells.map(spell => share_of(spell, claimed_share(spell)))
}

pub spec fn paid_in(spells: [Spell], person: Int) -> [Accrual] {
  spells.map(
    spell => share_of(spell, spell.decision.findings.get(person)?.award.paid else Share.nothing())
  )
}

pub spec fn held_in(spells: [Spell], person: Int) -> [Accrual] {
  spells.map(
    spell => share_of(spell, spell.decision.findings.get(person)?.award.held else Share.nothing())
  )
}

pub spec fn best_in(spells: [Spell], person: Int) -> [Accrual] {
  spells.map(spell => share_of(spell, spell.best_shares.get(person) else Share.nothing()))
}

pub spec data Paise { count: Int }  // Unlike an Int in code, this count has no upper limit.

// However each spell's pending claims are settled, the month then comes to at least `due`, and to
// no more than `most`.
pub spec fn covers_every_settlement(
  entitlement: Entitlement,
  spells: [Spell],
  person: Int,
  length: Int,
) -> Bool {
  opaque
  every settled: List<Accrual> {
    every paise: Paise {
      if could_accrue(settled, spells, person) and is_amount_of(paise.count, settled, length) {
        entitlement.due.units <= paise.count <= entitlement.most.units
      }
    }
  }
}

pub spec fn could_accrue(settled: [Accrual], spells: [Spell], person: Int) -> Bool {
  settled.size == spells.size and every at, each in settled {
    each == share_of(spells[at], each.share) and could_be_due(each.share, spells[at], person)
  }
}

pub spec fn could_be_due(share: Share, spell: Spell, person: Int) -> Bool {
  opaque
  any outcome: List<Place?> {
    could_settle_as(standings_in(spell.decision.findings), outcome)
      and is_due(share, outcome, person)
  }
}
