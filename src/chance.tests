fn chance(ways: u64, out_of: u64) -> Chance {
  Chance { ways: Nat.from_u64(ways), out_of: Nat.from_u64(out_of) }
}

test "a chance that equals the limit is within it, and the least bit more isn't" {
  expect chance(1, 20).is_within(5)
  expect not chance(1, 20).is_within(4.9999)
  expect not chance(100_000_000_000_000_001, 2_000_000_000_000_000_000).is_within(5)
  expect chance(0, 7).is_within(0)
}

test "a fraction is in lowest terms" {
  expect chance(6, 52).fraction() == "3/26"
  expect chance(0, 52).fraction() == "0"
  expect chance(52, 52).fraction() == "1"
}

test "a percentage is rounded to the nearest hundredth" {
  expect chance(1, 3).percent() == "33.33%"
  expect chance(2, 3).percent() == "66.67%"
  expect chance(1, 20_000).percent() == "0.01%"
}

test "only the impossible is 0%, and only the certain is 100%" {
  expect chance(0, 20_001).percent() == "0%"
  expect chance(1, 20_001).percent() == "<0.01%"
  expect chance(20_000, 20_001).percent() == ">99.99%"
  expect chance(20_001, 20_001).percent() == "100%"
}
