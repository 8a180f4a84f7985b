// Compares amounts by counting them all in the same units, which `finest_whole` gives.
part of month

spec fn units_of(spell: Spell, share: Share) -> Int {
  share_of(spell, share).weight() * share.units_of(finest_whole())
}

spec fn units_awarded(spell: Spell, person: Int) -> Int {
  finding = spell.decision.findings.get(person) else return 0
  units_of(spell, finding.award.paid) + units_of(spell, finding.award.held)
}

proof fn spell_is_not_overspent(spell: Spell, people: Int) {
  require spell.decision.findings.size == people
  claim range_list(0, people).sum(person => units_awarded(spell, person))
    <= units_of(spell, claimed_share(spell))

  whole = Units { count: finest_whole() }
  awards = awards_in(spell.decision.findings)
  weight = share_of(spell, Share.one_in(1)).weight()
  prove awards.sum(award => award.units_of(whole.count))
    <= claimed_share(spell).units_of(whole.count)
  sum_scaled(
    range_list(0, people),
    weight,
    person => if awards.get(person) is some(award) { award.units_of(whole.count) } else { 0 },
    person => units_awarded(spell, person),
  )
  prove range_list(0, people).sum(person => if awards.get(person) is some(award) {
    award.units_of(whole.count)
  } else {
    0
  }) == awards.sum(award => award.units_of(whole.count))
}

proof fn spells_are_not_overspent(spells: [Spell], count: Int) {
  require count >= 0, every spell in spells { spell.decision.findings.size == count }
  claim range_list(0, count).sum(person => spells.sum(spell => units_awarded(spell, person)))
    <= spells.sum(spell => units_of(spell, claimed_share(spell)))

  if spells.last() is some(last) {
    earlier = spells[..spells.size - 1]
    spells_are_not_overspent(earlier, count)
    spell_is_not_overspent(last, count)
    terms_add_up(
      range_list(0, count),
      person => earlier.sum(spell => units_awarded(spell, person)),
      person => units_awarded(last, person),
      person => spells.sum(spell => units_awarded(spell, person)),
    )
  }
}

proof fn terms_add_up(people: [Int], a: fn(Int) -> Int, b: fn(Int) -> Int, both: fn(Int) -> Int) {
  require every person in people { both(person) == a(person) + b(person) }
  claim people.sum(both) == people.sum(a) + people.sum(b)
}

proof fn entitlement_in_units(entitlement: Entitlement, spells: [Spell], person: Int, length: Int) {
  require is_entitlement(entitlement, spells, person, length)
  claim (entitlement.due.units + entitlement.held.units) * (finest_whole() * 100 * length)
    <= spells.sum(spell => units_awarded(spell, person))

  paid = paid_in(spells, person)
  held = held_in(spells, person)
  amount_in_units(entitlement.due.units + entitlement.held.units, paid + held, length)
  prove units_in(paid + held, finest_whole())
    == units_in(paid, finest_whole()) + units_in(held, finest_whole())
  prove units_in(paid, finest_whole()) + units_in(held, finest_whole())
    == spells.sum(spell => units_awarded(spell, person))
}

// Each entitlement is rounded down from a part of the exact pension, and their total is whole
// paise.
proof fn month_is_not_overspent(
  entitlements: [Entitlement],
  pension: Int,
  spells: [Spell],
  length: MonthLength,
) {
  require every spell in spells { spell.decision.findings.size == entitlements.size }
  require every person, each in entitlements { is_entitlement(each, spells, person, length) }
  require is_amount_of(pension, pension_in(spells), length)
  claim entitlements.sum(each => each.due.units + each.held.units) <= pension

  awards_are_within_the_claims(entitlements, spells, length)
  larger_shares_have_more_units(claimed_in(spells), pension_in(spells))
}

proof fn awards_are_within_the_claims(
  entitlements: [Entitlement],
  spells: [Spell],
  length: MonthLength,
) {
  require every spell in spells { spell.decision.findings.size == entitlements.size }
  require every person, each in entitlements { is_entitlement(each, spells, person, length) }
  claim entitlements.sum(each => each.due.units + each.held.units) * (finest_whole() * 100 * length)
    <= units_in(claimed_in(spells), finest_whole())

  people = range_list(0, entitlements.size)
  paisa = finest_whole() * 100 * length
  prove every person in people {
    paisa * paise_allotted(entitlements, person)
      <= spells.sum(spell => units_awarded(spell, person))
  } by {
    entitlement_in_units(entitlements[person], spells, person, length)
  }

  sum_le(
    people,
    person => paisa * paise_allotted(entitlements, person),
    person => spells.sum(spell => units_awarded(spell, person)),
  )
  spells_are_not_overspent(spells, entitlements.size)
  prove units_in(claimed_in(spells), finest_whole())
    == spells.sum(spell => units_of(spell, claimed_share(spell)))
  total = people.sum(person => paise_allotted(entitlements, person))
  prove total == entitlements.sum(each => each.due.units + each.held.units)
}

spec fn paise_allotted(entitlements: [Entitlement], person: Int) -> Int {
  if entitlements.get(person) is some(each) { each.due.units + each.held.units } else { 0 }
}

proof fn settled_share_is_between(share: Share, spell: Spell, person: Int) {
  require 0 <= person < spell.decision.findings.size, could_be_due(share, spell, person)
  claim spell.decision.findings[person].award.paid.is_at_most(share)
  claim share.is_at_most(spell.best_shares[person])
}

proof fn settlements_are_covered(
  entitlement: Entitlement,
  spells: [Spell],
  person: Int,
  length: MonthLength,
) {
  require is_entitlement(entitlement, spells, person, length)
  claim covers_every_settlement(entitlement, spells, person, length)

  prove every settled: List<Accrual> {
    every paise: Paise {
      if could_accrue(settled, spells, person) and is_amount_of(paise.count, settled, length) {
        entitlement.due.units <= paise.count <= entitlement.most.units
      }
    }
  } by {
    paid = paid_in(spells, person)
    best = best_in(spells, person)
    prove every at, each in settled { paid[at].is_at_most(each) and each.is_at_most(best[at]) } by {
      settled_share_is_between(each.share, spells[at], person)
    }

    larger_shares_are_worth_more(entitlement.due.units, paid, paise.count, settled, length)
    larger_shares_are_worth_more(paise.count, settled, entitlement.most.units, best, length)
  }
}

proof fn sum_is_at_most(award: Award, parts: Int, best: Share, whole: Int) {
  require parts > 0, is_one_in(award, parts), best.denominator <= best.numerator * parts
  require award.is_exact_in(whole), whole % best.denominator == 0
  claim award.units_of(whole) <= best.units_of(whole)

  prove award.units_of(whole) * parts == whole
  prove best.units_of(whole) * parts * best.denominator >= whole * best.denominator
}

// An award is the share that's due if every claim succeeds, which is one of the settlements.
proof fn award_is_at_most_the_best(spell: Spell, person: Int) {
  require 0 <= person < spell.decision.findings.size
  claim units_awarded(spell, person) <= units_of(spell, spell.best_shares[person])

  standings = standings_in(spell.decision.findings)
  places = claimed_places(standings)
  award = spell.decision.findings[person].award
  best = spell.best_shares[person]
  prove could_settle_as(standings, places)
  if is_first(places, person) {
    sum_is_at_most(award, parts_for(places, person), best, finest_whole())
  }

  prove award.units_of(finest_whole()) <= best.units_of(finest_whole())
}

proof fn award_is_at_most_the_most(
  entitlement: Entitlement,
  spells: [Spell],
  person: Int,
  length: MonthLength,
) {
  require is_entitlement(entitlement, spells, person, length)
  claim entitlement.due.units + entitlement.held.units <= entitlement.most.units

  entitlement_in_units(entitlement, spells, person, length)
  amount_in_units(entitlement.most.units, best_in(spells, person), length)
  prove every spell in spells {
    units_awarded(spell, person)
      <= units_of(spell, spell.best_shares.get(person) else Share.nothing())
  } by {
    award_is_at_most_the_best(spell, person)
  }

  prove spells.sum(spell => units_awarded(spell, person))
    <= units_in(best_in(spells, person), finest_whole())
}

proof fn claims_are_consistent(
  entitlements: [Entitlement],
  claimed: Int,
  pension: Int,
  spells: [Spell],
  length: MonthLength,
) {
  require every spell in spells { spell.decision.findings.size == entitlements.size }
  require every person, each in entitlements { is_entitlement(each, spells, person, length) }
  require is_amount_of(claimed, claimed_in(spells), length)
  require is_amount_of(pension, pension_in(spells), length)
  claim entitlements.sum(each => each.due.units + each.held.units) <= claimed <= pension
  claim every person, each in entitlements {
    each.due.units + each.held.units <= each.most.units
  } by {
    award_is_at_most_the_most(each, spells, person, length)
  }

  awards_are_within_the_claims(entitlements, spells, length)
  larger_shares_are_worth_more(claimed, claimed_in(spells), pension, pension_in(spells), length)
}

proof fn rupees_are_beside_the_exact(
  whole: [Entitlement],
  in_paise: [Entitlement],
  spells: [Spell],
  length: MonthLength,
) {
  require whole.size == in_paise.size,
    every person, each in in_paise {
      is_entitlement(each, spells, person, length) and is_rounded_from(whole[person], each)
    }

  claim every person, each in whole {
    is_a_rupee_beside(each.due.units, paid_in(spells, person), length)
      and is_a_rupee_beside(
        each.due.units + each.held.units,
        paid_in(spells, person) + held_in(spells, person),
        length,
      )
  } by {
    Entitlement { due, held, .. } = in_paise[person]
    paid = paid_in(spells, person)
    rupee_is_near_the_exact(due.units, paid, length)
    rupee_is_near_the_exact(due.units + held.units, paid + held_in(spells, person), length)
  }
}
