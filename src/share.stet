// Exact fractions of a pension.
import json { Json }

// A part of the whole pension, in lowest terms.
pub type Share { pub readonly numerator: Size, pub readonly denominator: Int }
  claim 1 <= @denominator and @numerator <= @denominator

pub Share is Json

pub Share is Shown {
  fn text(self) -> Text {
    if @denominator == 1 { "{@numerator}" } else { "{@numerator}/{@denominator}" }
  }
}

pub fn Share.nothing() -> Share { Share { numerator: 0, denominator: 1 } }

// Returns one of `parts` equal parts of the pension.
pub fn Share.one_in(parts: Int) -> Share {
  require parts >= 1

  Share { numerator: 1, denominator: parts }
}

pub fn Share.is_nothing(self) -> Bool { @numerator == 0 }

// For claims, which compare fractions by multiplying them out, so that nothing is rounded.
pub spec fn Share.is_at_most(self, other: Share) -> Bool {
  @numerator * other.denominator <= other.numerator * @denominator
}

// Says whether this is exactly `a + b`.
pub spec fn Share.is_sum_of(self, a: Share, b: Share) -> Bool {
  @numerator * (a.denominator * b.denominator)
    == (a.numerator * b.denominator + b.numerator * a.denominator) * @denominator
}

// How many units this share comes to, if the pension is `whole` units.
pub spec fn Share.units_of(self, whole: Int) -> Int { @numerator * (whole / @denominator) }

pub fn Share.minus(self, part: Share) -> Share {
  proved require part.is_at_most(self)
  claim @is_sum_of(part, result)

  numerator = @numerator * part.denominator - part.numerator * @denominator
  denominator = @denominator * part.denominator
  common = numerator.gcd(denominator)
  Share { numerator: numerator / common, denominator: denominator / common }
}
