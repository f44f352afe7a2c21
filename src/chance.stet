// Exact chances, and how they're read.
import big { Nat }
import ./figure { Figure }
import ./fraction { Fraction }

// Something happens in `ways` of `out_of` equally likely cases. The fraction isn't reduced, so
// that all the odds for one night are out of the same number.
pub data Chance { ways: Nat, out_of: Nat } where not out_of.is_zero() and ways.compare(out_of) <= 0

// Returns the fraction in its lowest terms, or none if it isn't from 0 to 1.
fn in_lowest_terms(ways: Nat, out_of: Nat) -> Chance? {
  if out_of.is_zero() or ways.compare(out_of) > 0 { return none }
  lowest = Fraction { numerator: ways, denominator: out_of }.in_lowest_terms()
  Chance { ways: lowest.numerator, out_of: lowest.denominator }
}

// Reads a decimal (0.125), a percentage (12.5%) or a fraction (1/8), and rounds nothing.
pub fn parse(text: Str) -> Chance? {
  if text.cut('/') is (above, some(below)) {
    return in_lowest_terms(try Nat.parse_decimal(above), try Nat.parse_decimal(below))
  }

  percentage = text.strip_suffix("%")
  (whole, after_point) = (percentage else text).cut('.')
  decimals = after_point else ""
  places = decimals.size + if percentage is none { 0 } else { 2 }
  in_lowest_terms(try Nat.parse_decimal("{whole}{decimals}"), Nat.from_u64(10).pow(places))
}

// The number of cases in which it happens, or else in which it doesn't.
pub fn Chance.ways_that(self, happens: Bool) -> Nat {
  claim result.value() == if happens { @ways.value() } else { @out_of.value() - @ways.value() }

  if happens { return @ways }
  @out_of.checked_sub(@ways) else panic("a chance is at most one")
}

// Whether this is less than 1/10,000 below the other, or isn't below it at all.
pub fn Chance.nearly_reaches(self, other: Chance) -> Bool {
  claim if @out_of.value() == other.out_of.value() {
    result == ((other.ways.value() - @ways.value()) * 10_000 < @out_of.value())
  }

  scale = Nat.from_u64(10_000)
  raised = @ways.mul(scale).add(@out_of)
  raised.mul(other.out_of).compare(other.ways.mul(scale).mul(@out_of)) > 0
}

pub fn Chance.figure(self) -> Figure {
  Figure { value: Fraction { numerator: @ways, denominator: @out_of }, unit: :chance }
}
