part of money

// Cutting the pension into this many units makes every share exact, since it's the product of all
// the numbers that could be a denominator.
pub spec fn finest_whole() -> Int {
  opaque

  claim result > 0 and every share: Share { result % share.denominator == 0 }

  factorial(Int.max_value())
}

spec fn factorial(n: Int) -> Int {
  opaque

  claim result > 0 and every factor in 1..n + 1 { result % factor == 0 }

  if n <= 0 { return 1 }
  before = factorial(n - 1)
  prove every factor in 1..n + 1 { (before * n) % factor == 0 } by {
    divides_the_product(before, n, factor)
  }

  before * n
}

proof fn divides_the_product(a: Int, b: Int, factor: Int) {
  require a > 0, b > 0, factor > 0, a % factor == 0 or b == factor
  claim (a * b) % factor == 0

  // Either way, the quotient can be named.
  if b == factor {
    big.division_is_unique(a * b, factor, a, 0)
  } else {
    big.division_is_unique(a * b, factor, a / factor * b, 0)
  }
}

spec fn is_total_of(numerator: Int, denominator: Int, accruals: [Accrual]) -> Bool {
  opaque
  every whole: Units {
    if are_exact_in(accruals, whole.count) {
      numerator * whole.count == denominator * units_in(accruals, whole.count)
    }
  }
}

proof fn one_more_accrual(numerator: Int, denominator: Int, accruals: [Accrual], at: Int) {
  require 0 <= at < accruals.size, is_total_of(numerator, denominator, accruals[..at])
  claim is_total_of(
    numerator * accruals[at].share.denominator
      + accruals[at].weight() * accruals[at].share.numerator * denominator,
    denominator * accruals[at].share.denominator,
    accruals[..at + 1],
  )
  claim if accruals[at].share.numerator == 0 {
    is_total_of(numerator, denominator, accruals[..at + 1])
  }

  share = accruals[at].share
  weight = accruals[at].weight()
  prove every whole: Units {
    if are_exact_in(accruals[..at + 1], whole.count) {
      (numerator * share.denominator + weight * share.numerator * denominator) * whole.count
        == denominator * share.denominator * units_in(accruals[..at + 1], whole.count)
    }
  } by {
    before = units_in(accruals[..at], whole.count)
    prove numerator * whole.count == denominator * before
  }
}

proof fn quotient_is_the_amount(
  paise: Int,
  numerator: Int,
  denominator: Int,
  accruals: [Accrual],
  month_length: Int,
) {
  require denominator > 0, is_total_of(numerator, denominator, accruals)
  require rounds_down_to(paise, numerator, denominator * 100 * month_length)
  claim is_amount_of(paise, accruals, month_length)

  prove every whole: Units {
    if are_exact_in(accruals, whole.count) {
      rounds_down_to(paise, units_in(accruals, whole.count), whole.count * 100 * month_length)
    }
  } by {
    equal_fractions_round_alike(
      paise,
      numerator,
      denominator,
      units_in(accruals, whole.count),
      whole.count,
      100 * month_length,
    )
  }
}

proof fn equal_fractions_round_alike(quotient: Int, a: Int, b: Int, c: Int, d: Int, scale: Int) {
  require b > 0, d > 0, a * d == b * c, rounds_down_to(quotient, a, b * scale)
  claim rounds_down_to(quotient, c, d * scale)
}

// An amount is the one number that its accruals round down to.
pub proof fn amount_in_units(paise: Int, accruals: [Accrual], month_length: Int) {
  require is_amount_of(paise, accruals, month_length)
  claim rounds_down_to(
    paise,
    units_in(accruals, finest_whole()),
    finest_whole() * 100 * month_length,
  )
}

pub spec fn Accrual.is_at_most(self, other: Accrual) -> Bool {
  @weight() == other.weight() and @share.is_at_most(other.share)
}

proof fn larger_share_has_more_units(a: Accrual, b: Accrual, whole: Int) {
  require a.is_at_most(b),
    whole > 0,
    whole % a.share.denominator == 0,
    whole % b.share.denominator == 0
  claim a.weight() * a.share.units_of(whole) <= b.weight() * b.share.units_of(whole)

  both = a.share.denominator * b.share.denominator
  prove a.share.units_of(whole) * both == a.share.numerator * b.share.denominator * whole
  prove b.share.units_of(whole) * both == b.share.numerator * a.share.denominator * whole
  prove a.share.units_of(whole) <= b.share.units_of(whole)
}

pub proof fn larger_shares_have_more_units(a: [Accrual], b: [Accrual]) {
  require a.size == b.size, every at, each in a { each.is_at_most(b[at]) }
  claim units_in(a, finest_whole()) <= units_in(b, finest_whole())

  if a.size > 0 {
    larger_shares_have_more_units(a[..a.size - 1], b[..b.size - 1])
    larger_share_has_more_units(a[a.size - 1], b[b.size - 1], finest_whole())
  }
}

pub proof fn larger_shares_are_worth_more(
  less: Int,
  a: [Accrual],
  more: Int,
  b: [Accrual],
  month_length: MonthLength,
) {
  require is_amount_of(less, a, month_length), is_amount_of(more, b, month_length)
  require a.size == b.size, every at, each in a { each.is_at_most(b[at]) }
  claim less <= more

  // The smaller amount is rounded down from a count of units.
  amount_in_units(less, a, month_length)

  // The larger is rounded down from a count of the same units.
  amount_in_units(more, b, month_length)
  larger_shares_have_more_units(a, b)
}

// Rounding down to the paisa first makes no difference to either rupee.
pub proof fn rupee_is_near_the_exact(paise: Int, accruals: [Accrual], month_length: MonthLength) {
  require paise >= 0, is_amount_of(paise, accruals, month_length)
  claim is_nearest_rupee_to((paise + 50) / 100 * 100, accruals, month_length)
  claim is_a_rupee_beside((paise + 50) / 100 * 100, accruals, month_length)
  claim is_a_rupee_beside(paise / 100 * 100, accruals, month_length)
}
