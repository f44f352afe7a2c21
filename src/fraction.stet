// Exact fractions of any size, which are never negative.
import big { Nat }

pub data Fraction { numerator: Nat, denominator: Nat } where not denominator.is_zero()

// In its lowest terms, and with no denominator if it's a whole number.
pub Fraction is Shown {
  fn text(self) -> Text {
    Fraction { numerator, denominator } = @in_lowest_terms()
    if denominator == Nat.from_u64(1) { "{numerator}" } else { "{numerator}/{denominator}" }
  }
}

pub fn Fraction.in_lowest_terms(self) -> Fraction {
  common = @numerator.gcd(@denominator)
  Fraction { numerator: quotient(@numerator, common), denominator: quotient(@denominator, common) }
}

// The whole number that's nearest to this many times the fraction. Halves round up.
pub fn Fraction.times_rounded(self, scale: Int) -> Int {
  scaled = @numerator.to_integer().mul_int(scale)
  scaled.div_rounded(@denominator.to_integer(), :half_up)?.to_int()
    else panic("no figure is more than the minutes in a day")
}

pub fn quotient(dividend: Nat, divisor: Nat) -> Nat {
  (dividend.div_rem(divisor) else panic("the divisor isn't zero")).quotient
}
