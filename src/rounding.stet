// Puts a month's figures into whole rupees, without giving out more than its pension.
//
// They arrive rounded down to the paisa, which never takes an amount across a rupee or across 50
// paise. So each ends just where it would if it were rounded from the exact amount.
import ./facts { Rupees }
import ./month { Entitlement }

part proofs/rounding

// An amount goes up if it's at most this many paise short of the next rupee, and otherwise down.
// Everyone in a month has the same reach, so the order in which they were entered doesn't matter.
type Reach = Int where 0 <= it <= 50

const nearest = 50

fn rounded(amount: Rupees, reach: Reach) -> Rupees {
  claim result.units == rounded_at(amount.units, reach)

  paise = amount.units % 100
  Rupees.units(amount.units - paise + if paise + reach >= 100 { 100 } else { 0 })
}

pub fn nearest_rupee(amount: Rupees) -> Rupees {
  claim result.units == half_up(amount.units)

  rounded(amount, nearest)
}

// `claimed` is the pension for the days on which anyone has a claim, so no settlement exceeds it.
pub data PaiseMonth { pension: Rupees, claimed: Rupees, entitlements: List<Entitlement> }

pub fn PaiseMonth.in_whole_rupees(self) -> List<Entitlement> {
  proved require @is_consistent()
  claim result.sum(each => each.due.units + each.held.units) <= half_up(@pension.units)
  claim result.size == @entitlements.size
    and every person, each in result { is_rounded_from(each, @entitlements[person]) }

  claim @is_nearest_if_it_fits(result)
  claim @is_rounded_to(result, @due_reach(), @most_reach())

  (due_reach, awarded_reach, most_reach) = (@due_reach(), @awarded_reach(), @most_reach())
  proof safe_reach_fits_the_awards(self, due_reach)
  whole = @entitlements.map(each => {
    due = rounded(each.due, due_reach)
    awarded = if each.held > 0 { rounded(each.due + each.held, awarded_reach) } else { due }
    Entitlement { due, held: awarded - due, most: rounded(each.most, most_reach) }
  })

  proof awards_fit(self, whole, awarded_reach)
  proof nearest_is_half_up(self)
  whole
}

fn PaiseMonth.due_reach(self) -> Reach {
  claim is_widest(result, reach => @is_safe_at(reach))

  widest(reach => @always_fits(reach))
}

fn PaiseMonth.awarded_reach(self) -> Reach {
  claim is_widest(result, reach => @awards_fit_at(reach))

  widest(reach => @fits(each => each.due + each.held, reach))
}

// No settlement gives anyone less than their due, so none has room for a wider reach.
fn PaiseMonth.most_reach(self) -> Reach {
  claim is_widest(result, reach => @dues_fit_at(reach))

  widest(reach => @fits(each => each.due, reach))
}

// A reach of 0 rounds everything down, so it always fits.
fn widest(fits: fn(Reach) -> Bool) -> Reach {
  var reach: Reach = nearest
  while reach > 0 and not fits(reach) { reach -= 1 }
  reach
}

fn PaiseMonth.fits(self, amount: fn(Entitlement) -> Rupees, reach: Reach) -> Bool {
  @entitlements.sum(each => i128(rounded(amount(each), reach).units))
    <= nearest_rupee(@pension).units
}

// Says whether the month is sure to fit however the pending claims are settled, so that no rupee
// that's offered is taken back. Either there's room for everyone's most at once, or all that
// rounding could add to what's claimed stays short of a rupee too many.
fn PaiseMonth.always_fits(self, reach: Reach) -> Bool {
  claim result == @is_safe_at(reach)

  @fits(each => each.most, reach)
    or i128(@claimed.units) + @entitlements.sum(each => most_gained(each, reach))
      < i128(nearest_rupee(@pension).units) + 100
}

// In paise. It's negative for an amount that's certain, and is rounded down.
fn most_gained(entitlement: Entitlement, reach: Reach) -> Int {
  Entitlement { due, most, .. } = entitlement
  if due == most { rounded(due, reach).units - due.units } else { reach }
}

// The nearest rupee, in paise.
pub spec fn half_up(paise: Int) -> Int { (paise + 50) / 100 * 100 }

pub spec fn PaiseMonth.is_consistent(self) -> Bool {
  @entitlements.sum(each => each.due.units + each.held.units) <= @claimed.units <= @pension.units
    and every each in @entitlements { each.due.units + each.held.units <= each.most.units }
}

// Each figure is the nearest rupee or the rupee below, and rounding alone holds nothing.
pub spec fn is_rounded_from(whole: Entitlement, exact: Entitlement) -> Bool {
  is_nearest_or_below(whole.due.units, exact.due.units)
    and is_nearest_or_below(whole.due.units + whole.held.units, exact.due.units + exact.held.units)
    and is_nearest_or_below(whole.most.units, exact.most.units)
    and (if exact.held == 0 { whole.held == 0 })
}

pub spec fn is_nearest_or_below(rupees: Int, paise: Int) -> Bool {
  rupees == half_up(paise) or rupees == paise / 100 * 100
}

// With nothing pending, each person's most is their due, so the first part covers any such month
// whose nearest rupees fit.
pub spec fn PaiseMonth.is_nearest_if_it_fits(self, whole: [Entitlement]) -> Bool {
  limit = half_up(@pension.units)
  whole.size == @entitlements.size and every person, exact in @entitlements {
    Entitlement { due, held, most } = whole[person]
    (if @entitlements.sum(each => half_up(each.most.units)) <= limit {
      due.units == half_up(exact.due.units)
    })
      and (if exact.held > 0
          and @entitlements.sum(each => half_up(each.due.units + each.held.units)) <= limit {
            due.units + held.units == half_up(exact.due.units + exact.held.units)
          })
      and (if @entitlements.sum(each => half_up(each.due.units)) <= limit {
        most.units == half_up(exact.most.units)
      })
  }
}

// As claims are settled, whether some or all, dues can only rise, and the rest can only fall.
pub spec fn PaiseMonth.could_become(self, later: PaiseMonth) -> Bool {
  later.pension == @pension
    and later.claimed <= @claimed
    and later.entitlements.size == @entitlements.size
    and every person, each in @entitlements {
      each.due <= later.entitlements[person].due and later.entitlements[person].most <= each.most
    }
}

// Rounding keeps that so. No rupee that was offered is taken back, and none that was recovered
// turns out to be due.
pub proof fn no_rupee_is_taken_back(now: PaiseMonth, later: PaiseMonth, person: Size) {
  require now.is_consistent(), later.is_consistent(), now.could_become(later)
  require person < now.entitlements.size
  claim if now.in_whole_rupees() returns told {
    if later.in_whole_rupees() returns settled {
      told[person].due <= settled[person].due <= told[person].most
    }
  }

  safe_reach_stays_safe(now, later, now.due_reach())
  safe_reach_fits_the_awards(later, later.due_reach())
  smaller_dues_fit(now, later, later.due_reach())

  // The later amount lies between the two earlier ones, and so does the reach that rounds it.
  prove now.due_reach() <= later.due_reach() <= now.most_reach()
}
