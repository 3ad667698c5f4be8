// Exact probabilities, and how they're written.
import big { Nat }
import decimal
import ./money { Percent, whole }

pub data Chance { ways: Nat, out_of: Nat }

pub fn Chance.is_within(self, limit: Percent) -> Bool {
  claim result == (@ways.value() * whole <= @out_of.value() * limit.units)

  times(@ways, whole).compare(times(@out_of, limit.units)) <= 0
}

// In lowest terms.
pub fn Chance.fraction(self) -> Text {
  divisor = @ways.gcd(@out_of)
  ways = quotient(@ways, divisor)
  if divisor == @out_of { "{ways}" } else { "{ways}/{quotient(@out_of, divisor)}" }
}

// Rounds to two places, but never makes a small risk look impossible, or a large one certain.
pub fn Chance.percent(self) -> Text {
  if @ways.is_zero() { return "0%" }
  if @ways == @out_of { return "100%" }

  rounded = quotient(times(@ways, 20_000).add(@out_of), times(@out_of, 2))
  match rounded.to_u64() else panic("a chance is at most 1") {
    0 => "<0.01%"
    10_000 => ">99.99%"
    hundredths => "{decimal.text(hundredths, 2)}%"
  }
}

pub fn times(n: Nat, factor: Size) -> Nat {
  claim result.value() == n.value() * factor

  n.mul(Nat.from_u64(u64(factor)))
}

pub fn quotient(n: Nat, divisor: Nat) -> Nat {
  claim divisor.value() > 0 and result.value() == n.value() / divisor.value()

  n.div_rem(divisor)?.quotient else panic("the divisor counts at least one way")
}
