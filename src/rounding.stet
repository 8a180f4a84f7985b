// Puts a month's figures into whole rupees, without giving out more than its pension.
//
// They arrive rounded down to the paisa, which never takes an amount across a rupee or across 50
// paise. So each ends just where it would if it were rounded from the exact amount.
import ./facts { Rupees }
import ./month { Entitlement }

// An amount goes up if it's at most this many paise short of the next rupee, and otherwise down.
// Everyone in a month has the same reach, so the order in which they were entered doesn't matter.
type Reach = Int where 0 <= it <= 50

const nearest = 50

fn rounded(amount: Rupees, reach: Reach) -> Rupees {
  paise = amount.units % 100
  Rupees.units(amount.units - paise + if paise + reach >= 100 { 100 } else { 0 })
}

pub fn nearest_rupee(amount: Rupees) -> Rupees { rounded(amount, nearest) }

// `claimed` is the pension for the days on which anyone has a claim, so no settlement exceeds it.
pub data PaiseMonth { pension: Rupees, claimed: Rupees, entitlements: List<Entitlement> }

pub fn PaiseMonth.in_whole_rupees(self) -> List<Entitlement> {
  due_reach = widest(reach => @always_fits(reach))
  awarded_reach = widest(reach => @fits(each => each.due + each.held, reach))

  // No settlement gives anyone less than their due, so none has room for a wider reach.
  most_reach = widest(reach => @fits(each => each.due, reach))
  @entitlements.map(each => {
    due = rounded(each.due, due_reach)
    awarded = if each.held > 0 { rounded(each.due + each.held, awarded_reach) } else { due }
    Entitlement { due, held: awarded - due, most: rounded(each.most, most_reach) }
  })
}

// A reach of 0 rounds everything down, so it always fits.
fn widest(fits: fn(Reach) -> Bool) -> Reach {
  var reach: Reach = nearest
  while reach > 0 and not fits(reach) { reach -= 1 }
  reach
}

fn PaiseMonth.fits(self, amount: fn(Entitlement) -> Rupees, reach: Reach) -> Bool {
  @entitlements.sum(each => i128(rounded(amount(each), reach).units))
    <= nearest_rupee(@pension).units
}

// Says whether the month is sure to fit however the pending claims are settled, so that no rupee
// that's offered is taken back. Either there's room for everyone's most at once, or all that
// rounding could add to what's claimed stays short of a rupee too many.
fn PaiseMonth.always_fits(self, reach: Reach) -> Bool {
  @fits(each => each.most, reach)
    or i128(@claimed.units) + @entitlements.sum(each => most_gained(each, reach))
      < i128(nearest_rupee(@pension).units) + 100
}

// In paise. It's negative for an amount that's certain, and is rounded down.
fn most_gained(entitlement: Entitlement, reach: Reach) -> Int {
  Entitlement { due, most, .. } = entitlement
  if due == most { rounded(due, reach).units - due.units } else { reach }
}
