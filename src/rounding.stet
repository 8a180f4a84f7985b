// Puts a month's figures into whole rupees, without giving out more than its pension.
//
// They arrive rounded down to the paisa, which never takes an amount across a rupee or across 50
// paise. So each ends just where it would if it were rounded from the exact amount.
import ./facts { Rupees }
import ./month { Entitlement }

// An amount goes up if it's at most this many paise short of the next rupee, and otherwise down.
// Everyone in a month has the same reach, so the order in which they were entered doesn't matter.
type Reach = Int where 0 <= it <= 50

const nearest = 50

fn rounded(amount: Rupees, reach: Reach) -> Rupees {
  paise = amount.units % 100
  Rupees.units(amount.units - paise + if paise + reach >= 100 { 100 } else { 0 })
}

pub fn nearest_rupee(amount: Rupees) -> Rupees { rounded(amount, nearest) }

pub fn in_whole_rupees(entitlements: [Entitlement], pension: Rupees) -> List<Entitlement> {
  awarded_reach = widest_fit(entitlements.map(each => each.due + each.held), pension)

  // No settlement gives anyone less than their due, so none has room for a wider reach.
  most_reach = widest_fit(entitlements.map(each => each.due), pension)
  entitlements.map(each => {
    due = rounded(each.due, awarded_reach)
    held = rounded(each.due + each.held, awarded_reach) - due
    Entitlement { due, held, most: rounded(each.most, most_reach) }
  })
}

// A reach of 0 rounds everything down, so it always fits.
fn widest_fit(amounts: [Rupees], pension: Rupees) -> Reach {
  var reach: Reach = nearest
  while reach > 0 and not fits(amounts, reach, pension) { reach -= 1 }
  reach
}

fn fits(amounts: [Rupees], reach: Reach, pension: Rupees) -> Bool {
  amounts.sum(amount => i128(rounded(amount, reach).units)) <= nearest_rupee(pension).units
}
