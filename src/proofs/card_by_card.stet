// Why counting hands gives the same answers as turning the cards one at a time.
part of shuffles

proof fn turns_by_hands(left: [Amount], jackpot_cards: Int, misses: Int, amount: Money) {
  require misses >= 0
  decreases misses

  spec behind = jackpot_cards * factorial(left.size + jackpot_cards - misses - 1)
  claim turn_cards(left, jackpot_cards, misses, amount)
    == hands_over(left, misses, amount) * factorial(misses) * behind

  if misses > 0 {
    orders = factorial(misses - 1) * behind
    prove every at in 0..left.size {
      turn_cards(left.without(at), jackpot_cards, misses - 1, amount - left[at])
        == orders * hands_with(left, at, misses, amount)
    } by {
      turns_by_hands(left.without(at), jackpot_cards, misses - 1, amount - left[at])
    }

    sum_scaled(
      range_list(0, left.size),
      orders,
      at => hands_with(left, at, misses, amount),
      at => turn_cards(left.without(at), jackpot_cards, misses - 1, amount - left[at]),
    )
    each_card_leads(left, misses, amount)
  } else {
    only_the_empty_hand(left, amount)
  }
}

proof fn only_the_empty_hand(prizes: [Amount], amount: Money) {
  claim hands_over(prizes, 0, amount) == if amount < 0 { 1 } else { 0 }
}

// How many of the hands that `hands_over` counts hold the card at `at`.
spec fn hands_with(prizes: [Amount], at: Int, size: Int, amount: Money) -> Int {
  if 0 <= at < prizes.size {
    hands_over(prizes.without(at), size - 1, amount - prizes[at])
  } else {
    0
  }
}

// Any card of a hand may be the first one turned, so going by the first card meets it `size` times.
proof fn each_card_leads(prizes: [Amount], size: Int, amount: Money) {
  claim range_list(0, prizes.size).sum(at => hands_with(prizes, at, size, amount))
    == size * hands_over(prizes, size, amount)

  if prizes.last() is some(last) {
    rest = prizes[..prizes.size - 1]
    each_card_leads(rest, size, amount)
    each_card_leads(rest, size - 1, amount - last)
    with_or_without_last(prizes, size, amount, rest.size)
  }
}

proof fn with_or_without_last(prizes: [Amount], size: Int, amount: Money, end: Int) {
  require 0 <= end < prizes.size

  spec last = prizes[prizes.size - 1]
  spec rest = prizes[..prizes.size - 1]
  claim range_list(0, end).sum(at => hands_with(prizes, at, size, amount))
    == range_list(0, end).sum(at => hands_with(rest, at, size, amount))
      + range_list(0, end).sum(at => hands_with(rest, at, size - 1, amount - last))

  if end > 0 {
    with_or_without_last(prizes, size, amount, end - 1)

    // A hand that holds one of the earlier cards either leaves the last one out, or holds that too.
    prove hands_with(prizes, end - 1, size, amount)
      == hands_with(rest, end - 1, size, amount)
        + hands_with(rest, end - 1, size - 1, amount - last)
  }
}
