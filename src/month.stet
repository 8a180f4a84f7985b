// Divides one month's pension into what's due, what's held and what's left.
import ./facts { Rupees }
import ./money { Accrual, MonthLength, TooLarge, amount_of }
import ./share { Share }
import ./spell { Spell }

// `most` is the most that could be due, however the pending claims are settled.
pub data Entitlement { due: Rupees = 0, held: Rupees = 0, most: Rupees = 0 } where due <= most

pub fn Entitlement.plus(self, other: Entitlement) -> Entitlement {
  Entitlement {
    due: @due.checked_add(other.due) else fail TooLarge {},
    held: @held.checked_add(other.held) else fail TooLarge {},
    most: @most.checked_add(other.most) else fail TooLarge {},
  }
}

// There's an entitlement for each of the family's relatives, in the same order.
pub data Division { pension: Rupees, unallotted: Rupees, entitlements: List<Entitlement> }

pub fn divide(spells: [Spell], people: Size, length: MonthLength) -> Division {
  pension = amount_of(spells.map(spell => accrual(spell, Share.one_in(1))), length)
  var entitlements = List<Entitlement>(), unallotted = pension
  for person in 0..people {
    entitlement = entitlement_of(spells, person, length)
    unallotted -= entitlement.due + entitlement.held
    entitlements.push(entitlement)
  }

  Division { pension, unallotted, entitlements }
}

// What's held isn't rounded by itself, so that due and held make up what's due if the claim
// succeeds.
fn entitlement_of(spells: [Spell], person: Size, length: MonthLength) -> Entitlement {
  paid = spells.map(spell => accrual(spell, spell.decision.findings[person].award.paid))
  held = spells.map(spell => accrual(spell, spell.decision.findings[person].award.held))
  best = spells.map(spell => accrual(spell, spell.best_shares[person]))
  due = amount_of(paid, length)
  Entitlement { due, held: amount_of(paid + held, length) - due, most: amount_of(best, length) }
}

fn accrual(spell: Spell, share: Share) -> Accrual {
  Accrual { days: spell.days, monthly: spell.monthly, relief: spell.relief, share }
}
