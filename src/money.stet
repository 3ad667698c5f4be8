// Exact amounts of money, and percentages of them.

pub type Money = Decimal(2)

pub const cent: Money = 0.01
pub const max_amount: Money = 1_000_000_000_000

// An amount in a plan. The limit keeps the totals of the longest season within 64 bits.
pub type Amount = Money where 0 <= it <= max_amount, "must be from 0 to a trillion"

pub type Points = Decimal(4)
pub type Percent = Points where 0 <= it <= 100, "must be from 0 to 100"

// The `units` of 100 percent.
pub const whole = 1_000_000

// Rounds down to a cent, so that shares of one amount never add up to more than it.
pub fn share(amount: Amount, percent: Percent) -> Amount {
  claim result.units == amount.units * percent.units / whole

  Money.units(Int(i128(amount.units) * percent.units / whole))
}

pub fn dollars(amount: Money) -> Text {
  sign = if amount < 0 { "-" } else { "" }
  "{sign}${amount.abs().text().with_commas()}"
}

test share {
  100, 2.5               => 2.50
  0.99, 50               => 0.49
  1_000_000_000_000, 100 => 1_000_000_000_000
}

test dollars {
  0         => "$0.00"
  -0.05     => "-$0.05"
  1234567.8 => "$1,234,567.80"
}
