// Adds up a month's days exactly, and only then rounds down to the paisa.
import big { Integer }
import ./allotment { Units }
import ./facts { Rupees }
import ./scheme { ReliefPercent }
import ./share { Share }

part proofs/money

pub type MonthLength = Int where 28 <= it <= 31

// A share of some days' pension, all at one rate and with one relief.
pub data Accrual { days: Size, monthly: Rupees, relief: ReliefPercent, share: Share }

pub data TooLarge {}

pub TooLarge is Shown {
  fn text(self) -> Text {
    "an amount comes to more than Rs {Rupees.units(Int.max_value())}, so correct the rates, the relief or the payments"
  }
}

// Shares can change every day, so in a large family their common denominator is beyond 128 bits.
pub fn amount_of(accruals: [Accrual], month_length: MonthLength) -> Rupees {
  claim if succeeds { is_amount_of(result.units, accruals, month_length) }

  var numerator = Integer.from_int(0), denominator = Integer.from_int(1)
  for at, accrual in accruals {
    invariant denominator.value() > 0
      and is_total_of(numerator.value(), denominator.value(), accruals[..at])

    proof one_more_accrual(numerator.value(), denominator.value(), accruals, at)
    Accrual { days, monthly, relief, share } = accrual
    if share.is_nothing() { continue }
    weight = Integer.from_int(relief).add_int(100).mul_int(monthly.units).mul_int(days)
    added = weight.mul_int(share.numerator).mul(denominator)
    numerator = numerator.mul_int(share.denominator).add(added)
    denominator = denominator.mul_int(share.denominator)
  }

  paise = numerator.div_rem_floor(denominator.mul_int(100 * month_length))
    else panic("no denominator is zero")
  proof quotient_is_the_amount(
    paise.quotient.value(),
    numerator.value(),
    denominator.value(),
    accruals,
    month_length,
  )
  Rupees.units(paise.quotient.to_int() else fail TooLarge {})
}

// `paise` is the exact total, rounded down. As in allotment.stet, fractions are added by cutting
// the pension into any number of units that all their denominators divide.
pub spec fn is_amount_of(paise: Int, accruals: [Accrual], month_length: Int) -> Bool {
  opaque
  every whole: Units {
    if are_exact_in(accruals, whole.count) {
      rounds_down_to(paise, units_in(accruals, whole.count), whole.count * 100 * month_length)
    }
  }
}

// `paise` is a whole number of rupees, and less than one rupee from the exact total.
pub spec fn is_a_rupee_beside(paise: Int, accruals: [Accrual], month_length: Int) -> Bool {
  opaque
  paise % 100 == 0 and every whole: Units {
    if are_exact_in(accruals, whole.count) {
      paisa = whole.count * 100 * month_length
      (paise - 100) * paisa < units_in(accruals, whole.count) < (paise + 100) * paisa
    }
  }
}

// `paise` is the rupee that's nearest to the exact total, with exactly 50 paise going up.
pub spec fn is_nearest_rupee_to(paise: Int, accruals: [Accrual], month_length: Int) -> Bool {
  opaque
  paise % 100 == 0 and every whole: Units {
    if are_exact_in(accruals, whole.count) {
      paisa = whole.count * 100 * month_length
      (paise - 50) * paisa <= units_in(accruals, whole.count) < (paise + 50) * paisa
    }
  }
}

pub spec fn are_exact_in(accruals: [Accrual], whole: Int) -> Bool {
  whole > 0 and every accrual in accruals { whole % accrual.share.denominator == 0 }
}

pub spec fn units_in(accruals: [Accrual], whole: Int) -> Int {
  accruals.sum(accrual => accrual.weight() * accrual.share.units_of(whole))
}

pub spec fn Accrual.weight(self) -> Int { @days * @monthly.units * (100 + @relief) }

pub spec fn rounds_down_to(quotient: Int, dividend: Int, divisor: Int) -> Bool {
  quotient * divisor <= dividend < (quotient + 1) * divisor
}
