// Lemmas about counting hands and shuffles.
part of shuffles

// Every hand pays more than a negative amount.
pub proof fn all_shuffles_over(deck: Cards, misses: Int, amount: Money) {
  require amount < 0
  claim shuffles_over(deck, misses, amount) == shuffles_with(deck, misses)

  all_hands_over(deck.prizes, misses, amount)
}

proof fn all_hands_over(prizes: [Amount], size: Int, amount: Money) {
  require amount < 0
  claim hands_over(prizes, size, amount) == choose(prizes.size, size)

  if prizes.last() is some(last) {
    rest = prizes[..prizes.size - 1]
    all_hands_over(rest, size, amount)
    all_hands_over(rest, size - 1, amount - last)
  }
}

proof fn fewer_hands_over(prizes: [Amount], size: Int, less: Money, more: Money) {
  require less <= more
  claim hands_over(prizes, size, more) <= hands_over(prizes, size, less)

  if prizes.last() is some(last) {
    rest = prizes[..prizes.size - 1]
    fewer_hands_over(rest, size, less, more)
    fewer_hands_over(rest, size - 1, less - last, more - last)
  }
}

pub proof fn fewer_shuffles_over(deck: Cards, misses: Int, less: Money, more: Money) {
  require less <= more
  claim 0
    <= shuffles_over(deck, misses, more)
    <= shuffles_over(deck, misses, less)
    <= shuffles_with(deck, misses)

  fewer_hands_over(deck.prizes, misses, less, more)
  at_most_all_hands(deck.prizes, misses, less)
}

proof fn at_most_all_hands(prizes: [Amount], size: Int, amount: Money) {
  claim hands_over(prizes, size, amount) <= choose(prizes.size, size)
}

// Turning more cards never lowers the least that can be paid, or the most.
pub proof fn more_misses_pay_more(deck: Cards, fewer: Int, more: Int, amount: Money) {
  require 0 <= fewer <= more <= deck.losing_cards()
  decreases more - fewer
  claim if always_pays(deck, fewer, amount) { always_pays(deck, more, amount) }
  claim if never_exceeds(deck, more, amount) { never_exceeds(deck, fewer, amount) }

  if fewer < more {
    more_misses_pay_more(deck, fewer + 1, more, amount)
    larger_hands_all_over(deck.prizes, fewer, amount - cent)
    smaller_hands_none_over(deck.prizes, fewer, amount)
  }
}

proof fn larger_hands_all_over(prizes: [Amount], size: Int, amount: Money) {
  require size >= 0
  claim if hands_over(prizes, size, amount) == choose(prizes.size, size) {
    hands_over(prizes, size + 1, amount) == choose(prizes.size, size + 1)
  }

  if prizes.last() is some(last) {
    rest = prizes[..prizes.size - 1]
    larger_hands_all_over(rest, size, amount)
    fewer_hands_over(rest, size, amount - last, amount)
    at_most_all_hands(rest, size, amount - last)
  }
}

proof fn smaller_hands_none_over(prizes: [Amount], size: Int, amount: Money) {
  require size < prizes.size
  claim if hands_over(prizes, size + 1, amount) == 0 { hands_over(prizes, size, amount) == 0 }

  if prizes.last() is some(last) {
    rest = prizes[..prizes.size - 1]
    smaller_hands_none_over(rest, size - 1, amount - last)
    fewer_hands_over(rest, size, amount - last, amount)
  }
}

// The shuffles that start with at least this many misses.
spec fn still_going(deck: Cards, misses: Int) -> Int {
  choose(deck.losing_cards(), misses) * factorial(misses) * factorial(deck.size() - misses)
}

proof fn ended_or_still_going(deck: Cards, misses: Int) {
  require 0 <= misses <= deck.losing_cards() + 1
  claim range_list(0, misses).sum(n => shuffles_with(deck, n)) + still_going(deck, misses)
    == factorial(deck.size())

  if misses > 0 {
    ended_or_still_going(deck, misses - 1)
    next_card_wins_or_misses(deck, misses - 1)
  }
}

proof fn next_card_wins_or_misses(deck: Cards, misses: Int) {
  require 0 <= misses <= deck.losing_cards()
  claim still_going(deck, misses) == shuffles_with(deck, misses) + still_going(deck, misses + 1)

  choose_one_more(deck.losing_cards(), misses)
}

proof fn choose_one_more(n: Int, k: Int) {
  require n >= 0
  claim choose(n, k + 1) * (k + 1) == choose(n, k) * (n - k)

  if n > 0 {
    choose_one_more(n - 1, k)
    choose_one_more(n - 1, k - 1)
  }
}
