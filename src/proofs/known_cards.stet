// Why the shuffles that begin with some known cards can be counted from the other cards alone.
part of shuffles

// They may be in a different order.
pub spec fn are_same_cards(a: [Amount], b: [Amount]) -> Bool {
  every prize: Amount { a.count_of(prize) == b.count_of(prize) }
}

// How many ways there are to begin with cards that pay `turned`, and leave ones that pay `rest`.
pub spec fn beginnings(turned: [Amount], rest: [Amount]) -> Int {
  claim result >= 1

  first = turned.first() else return 1
  (1 + (turned[1..] + rest).count_of(first)) * beginnings(turned[1..], rest)
}

pub proof fn rest_is_shuffled(
  prizes: [Amount],
  turned: [Amount],
  rest: Cards,
  misses: Int,
  amount: Money,
) {
  require are_same_cards(prizes, turned + rest.prizes), misses >= 0
  decreases turned.size
  claim turn_after(prizes, rest.jackpot_cards, turned, misses, amount)
    == beginnings(turned, rest.prizes) * shuffles_over(rest, misses, amount)

  if turned.first() is some(first) {
    later = turned[1..]
    each = beginnings(later, rest.prizes) * shuffles_over(rest, misses, amount)
    prove every at in 0..prizes.size {
      if prizes[at] == first {
        turn_after(prizes.without(at), rest.jackpot_cards, later, misses, amount) == each
      }
    } by {
      rest_is_shuffled(prizes.without(at), later, rest, misses, amount)
    }

    each_match(prizes, first, each, prizes.size)
    prove prizes.count_of(first) == 1 + (later + rest.prizes).count_of(first)
  } else {
    order_is_ignored(prizes, rest.prizes, misses, amount)
    turns_by_hands(prizes, rest.jackpot_cards, misses, amount)
  }
}

proof fn each_match(prizes: [Amount], prize: Amount, each: Int, end: Int) {
  require 0 <= end <= prizes.size
  claim range_list(0, end).sum(at => if prizes[at] == prize { each } else { 0 })
    == prizes[..end].count_of(prize) * each

  if end > 0 { each_match(prizes, prize, each, end - 1) }
}

proof fn order_is_ignored(a: [Amount], b: [Amount], size: Int, amount: Money) {
  require are_same_cards(a, b)
  decreases a.size
  claim a.size == b.size and hands_over(a, size, amount) == hands_over(b, size, amount)

  if a.last() is some(last) {
    count_of_positive(b, last)
    at = b.find(last) else 0
    order_is_ignored(a[..a.size - 1], b.without(at), size, amount)
    order_is_ignored(a[..a.size - 1], b.without(at), size - 1, amount - last)
    with_or_without(b, at, size, amount)
  }
}

// A hand either leaves out the card at `at`, or holds it.
proof fn with_or_without(prizes: [Amount], at: Int, size: Int, amount: Money) {
  require 0 <= at < prizes.size
  claim hands_over(prizes, size, amount)
    == hands_over(prizes.without(at), size, amount) + hands_with(prizes, at, size, amount)

  if at < prizes.size - 1 {
    rest = prizes[..prizes.size - 1]
    last = prizes[prizes.size - 1]
    with_or_without(rest, at, size, amount)
    with_or_without(rest, at, size - 1, amount - last)
  }
}

// Whatever can be paid once a card has been turned could have been paid before, along with it.
pub proof fn could_be_paid_before(
  before: Cards,
  after: Cards,
  at: Int,
  misses: Int,
  amount: Money,
) {
  require 0 <= at < before.prizes.size, after.prizes == before.prizes.without(at)

  spec over_before = shuffles_over(before, misses + 1, amount + before.prizes[at])
  claim if shuffles_over(after, misses, amount) > 0 { over_before > 0 }
  claim if shuffles_over(after, misses, amount) < shuffles_with(after, misses) {
    over_before < shuffles_with(before, misses + 1)
  }

  with_or_without(before.prizes, at, misses + 1, amount + before.prizes[at])
  at_most_all_hands(after.prizes, misses + 1, amount + before.prizes[at])
}
