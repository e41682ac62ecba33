// A part of a whole, kept as an exact fraction and printed as a percentage.

part of brackets

// A number from 0 to 1, in lowest terms, so 0 is 0/1.
pub type Fraction { pub readonly numerator: Int, pub readonly denominator: Int }
  where 0 <= numerator <= denominator and denominator > 0
  claim is_in_lowest_terms(@numerator, @denominator)

Fraction is Equal

// Returns none if the whole is 0.
fn Fraction.reduced(count: Int, whole: Int) -> Fraction? {
  proved require 0 <= count <= whole
  claim (result is none) == (whole == 0)
  claim if result is some(fraction) { fraction.equals(count, whole) }

  if whole == 0 { return none }
  divisor = count.gcd(whole)
  proof division_by_gcd_reduces(count, whole, divisor)
  Fraction { numerator: count / divisor, denominator: whole / divisor }
}

Fraction is Shown {
  fn text(self) -> Text {
    if @denominator == 1 { "{@numerator}" } else { "{@numerator}/{@denominator}" }
  }
}

// The smallest and largest possible share. Each could really be the share.
pub data ShareBounds { least: Fraction, most: Fraction }

// Whether the share is known.
pub fn ShareBounds.is_exact(self) -> Bool { @least == @most }

ShareBounds is Shown {
  fn text(self) -> Text {
    if @is_exact() { return @least.percentage(:half_up) }

    // Rounding outward keeps the true share within what's printed.
    "{@least.percentage(:floor)} to {@most.percentage(:ceiling)}"
  }
}

fn Fraction.percentage(self, rounding: Round) -> Text {
  tenths = Int(1000).mul_div(@numerator, @denominator, rounding) else never
  "{tenths / 10}.{tenths % 10}%"
}
