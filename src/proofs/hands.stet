// Why setting the common cards aside gives the same counts, and the same range.
part of shuffles

proof fn set_aside(prizes: [Amount], prize: Amount, size: Int, amount: Money) {
  spec rest = prizes.filter(each => each != prize)
  claim hands_over(prizes, size, amount)
    == with_copies(rest, prizes.count(each => each == prize), prize, size, amount)

  if prizes.last() is some(last) {
    earlier = prizes[..prizes.size - 1]
    set_aside(earlier, prize, size, amount)
    set_aside(earlier, prize, size - 1, amount - last)
    if last != prize {
      one_more_other(
        earlier.filter(each => each != prize),
        last,
        earlier.count(each => each == prize),
        prize,
        size,
        amount,
      )
    }
  }
}

// What `hands_over` gives for `rest` and then this many cards that pay `prize`.
spec fn with_copies(rest: [Amount], copies: Int, prize: Amount, size: Int, amount: Money) -> Int {
  if copies <= 0 { return hands_over(rest, size, amount) }
  with_copies(rest, copies - 1, prize, size, amount)
    + with_copies(rest, copies - 1, prize, size - 1, amount - prize)
}

proof fn one_more_other(
  rest: [Amount],
  last: Amount,
  copies: Int,
  prize: Amount,
  size: Int,
  amount: Money,
) {
  claim with_copies(rest + [last], copies, prize, size, amount)
    == with_copies(rest, copies, prize, size, amount)
      + with_copies(rest, copies, prize, size - 1, amount - last)

  if copies > 0 {
    one_more_other(rest, last, copies - 1, prize, size, amount)
    one_more_other(rest, last, copies - 1, prize, size - 1, amount - prize)
  }
}

// How many of those hands hold fewer than `end` cards of `rest`.
spec fn mixed(
  rest: [Amount],
  copies: Int,
  prize: Amount,
  size: Int,
  amount: Money,
  end: Int,
) -> Int {
  if end <= 0 { return 0 }
  common = size - (end - 1)
  mixed(rest, copies, prize, size, amount, end - 1)
    + hands_over(rest, end - 1, amount - prize * common) * choose(copies, common)
}

proof fn pascal(rest: [Amount], copies: Int, prize: Amount, size: Int, amount: Money, end: Int) {
  require copies > 0
  claim mixed(rest, copies, prize, size, amount, end)
    == mixed(rest, copies - 1, prize, size, amount, end)
      + mixed(rest, copies - 1, prize, size - 1, amount - prize, end)

  if end > 0 { pascal(rest, copies, prize, size, amount, end - 1) }
}

proof fn all_mixes(rest: [Amount], copies: Int, prize: Amount, size: Int, amount: Money, end: Int) {
  require copies >= 0, end > min(size, rest.size)
  claim with_copies(rest, copies, prize, size, amount)
    == mixed(rest, copies, prize, size, amount, end)

  if copies > 0 {
    all_mixes(rest, copies - 1, prize, size, amount, end)
    all_mixes(rest, copies - 1, prize, size - 1, amount - prize, end)
    pascal(rest, copies, prize, size, amount, end)
  }
}

proof fn too_few_others(
  rest: [Amount],
  copies: Int,
  prize: Amount,
  size: Int,
  amount: Money,
  end: Int,
) {
  require copies >= 0, end <= max(size - copies, 0)
  claim mixed(rest, copies, prize, size, amount, end) == 0

  if end > 0 { too_few_others(rest, copies, prize, size, amount, end - 1) }
}

spec fn Hands.rest(self) -> [Amount] { @prizes.filter(prize => prize != @common_prize) }

// How many hands of this size pay more than `amount`, and hold fewer than `end` of the other cards.
spec fn Hands.over(self, size: Int, amount: Money, end: Int) -> Int {
  mixed(@rest(), @common.size - 1, @common_prize, size, amount, end)
}

// The loops over a hand's other cards leave no hand out.
proof fn Hands.covers(self, size: Size, amount: Money) {
  claim @over(size, amount, @fewest_others(size)) == 0
  claim @over(size, amount, @most_others(size) + 1) == hands_over(@prizes, size, amount)

  too_few_others(@rest(), @common.size - 1, @common_prize, size, amount, @fewest_others(size))
  set_aside(@prizes, @common_prize, size, amount)
  all_mixes(@rest(), @common.size - 1, @common_prize, size, amount, @most_others(size) + 1)
}

// Of those hands, none pays less than `least` or more than `most`, and each of the two is paid.
spec fn Hands.spans(self, size: Int, end: Int, least: Money, most: Money) -> Bool {
  opaque
  every x: AnyAmount {
    over = @over(size, x.amount, end)
    all = @over(size, -cent, end)
    0 <= over <= all and (over == all) == (x.amount < least) and (over == 0) == (x.amount >= most)
  }
}

proof fn Hands.first_mix(self, size: Size, low: Money, high: Money) {
  require size <= @prizes.size, @is_range_with(size, @fewest_others(size), low, high)
  claim @spans(size, @fewest_others(size) + 1, low, high)

  end = @fewest_others(size) + 1
  prove every x: AnyAmount {
    over = @over(size, x.amount, end)
    all = @over(size, -cent, end)
    0 <= over <= all and (over == all) == (x.amount < low) and (over == 0) == (x.amount >= high)
  } by {
    @covers(size, x.amount)
    @one_more_mix(size, end - 1, low, high, x.amount)
  }
}

proof fn Hands.next_mix(
  self,
  size: Size,
  others: Size,
  least: Money,
  most: Money,
  low: Money,
  high: Money,
) {
  require @spans(size, others, least, most), @is_range_with(size, others, low, high)
  claim @spans(size, others + 1, min(least, low), max(most, high))

  prove every x: AnyAmount {
    over = @over(size, x.amount, others + 1)
    all = @over(size, -cent, others + 1)
    0 <= over <= all
      and (over == all) == (x.amount < min(least, low))
      and (over == 0) == (x.amount >= max(most, high))
  } by {
    @one_more_mix(size, others, low, high, x.amount)
  }
}

proof fn Hands.last_mix(self, size: Size, least: Money, most: Money) {
  require 0 <= least <= most, @spans(size, @most_others(size) + 1, least, most)
  claim is_range(@prizes, size, least, most)

  all_hands_over(@prizes, size, -cent)
  @covers(size, -cent)
  @covers(size, least - cent)
  @covers(size, least)
  @covers(size, most - cent)
  @covers(size, most)
}

spec fn Hands.is_range_with(self, size: Size, others: Size, low: Money, high: Money) -> Bool {
  paid = @common_prize * (size - others)
  @fewest_others(size) <= others <= @most_others(size)
    and is_range(@rest(), others, low - paid, high - paid)
}

spec fn is_range(prizes: [Amount], size: Int, least: Money, most: Money) -> Bool {
  0 <= least <= most
    and hands_over(prizes, size, least - cent) == choose(prizes.size, size)
    and hands_over(prizes, size, least) < choose(prizes.size, size)
    and hands_over(prizes, size, most) == 0
    and hands_over(prizes, size, most - cent) > 0
}

proof fn Hands.one_more_mix(
  self,
  size: Size,
  others: Size,
  low: Money,
  high: Money,
  amount: Money,
) {
  require @is_range_with(size, others, low, high)

  spec paid = @common_prize * (size - others)
  spec added = @over(size, amount, others + 1) - @over(size, amount, others)
  spec all = @over(size, -cent, others + 1) - @over(size, -cent, others)
  claim 0 <= added <= all and (added == all) == (amount < low) and (added == 0) == (amount >= high)

  all_hands_over(@rest(), others, -cent - paid)
  within_range(@rest(), others, low - paid, high - paid, amount - paid)
}

proof fn within_range(prizes: [Amount], size: Int, least: Money, most: Money, amount: Money) {
  require is_range(prizes, size, least, most)

  spec over = hands_over(prizes, size, amount)
  claim over <= choose(prizes.size, size)
  claim (over == choose(prizes.size, size)) == (amount < least) and (over == 0) == (amount >= most)

  at_most_all_hands(prizes, size, amount)
  if amount < least {
    fewer_hands_over(prizes, size, amount, least - cent)
  } else {
    fewer_hands_over(prizes, size, least, amount)
  }

  if amount < most {
    fewer_hands_over(prizes, size, amount, most - cent)
  } else {
    fewer_hands_over(prizes, size, most, amount)
  }
}
