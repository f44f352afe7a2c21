// The numbers in the report, and how they're written.
import ./fraction { Fraction }

pub type Unit = chance | minutes | calls

pub data Figure { value: Fraction, unit: Unit }

pub type Style = rounded | exact

pub fn Figure.show(self, style: Style) -> Text {
  number = match (style, @unit) {
    (:exact, _) => "{@value}"
    (:rounded, :chance) => percentage(@value)
    (:rounded, :minutes | :calls) => one_decimal(@value)
  }

  if @unit == :minutes { "{number} min" } else { number }
}

// The nearest hundredth of a percent. Only what's certain is shown as 100.00%, and only what's
// impossible as 0.00%.
fn percentage(value: Fraction) -> Text {
  hundredths = value.times_rounded(10_000)
  if hundredths == 0 and not value.numerator.is_zero() { return "<0.01%" }
  if hundredths == 10_000 and value.numerator != value.denominator { return ">99.99%" }
  "{hundredths / 100}.{(hundredths % 100).zero_pad(2)}%"
}

fn one_decimal(value: Fraction) -> Text {
  tenths = value.times_rounded(10)
  "{tenths / 10}.{tenths % 10}"
}
