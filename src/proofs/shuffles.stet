// Lemmas about counting hands and shuffles.
part of shuffles

// Every hand pays more than a negative amount.
pub proof fn all_shuffles_over(deck: Deck, misses: Int, amount: Money) {
  require amount < 0
  claim shuffles_over(deck, misses, amount) == shuffles_with(deck, misses)

  all_hands_over(deck.prizes(), misses, amount)
}

proof fn all_hands_over(prizes: [Amount], size: Int, amount: Money) {
  require amount < 0
  claim hands_over(prizes, size, amount) == choose(prizes.size, size)

  if prizes.last() is some(last) {
    rest = prizes[..prizes.size - 1]
    all_hands_over(rest, size, amount)
    all_hands_over(rest, size - 1, amount - last)
  }
}

// The shuffles that start with at least this many misses.
spec fn still_going(deck: Deck, misses: Int) -> Int {
  choose(deck.losing_cards(), misses) * factorial(misses) * factorial(deck.cards - misses)
}

proof fn ended_or_still_going(deck: Deck, misses: Int) {
  require 0 <= misses <= deck.losing_cards() + 1
  claim range_list(0, misses).sum(n => shuffles_with(deck, n)) + still_going(deck, misses)
    == factorial(deck.cards)

  if misses > 0 {
    ended_or_still_going(deck, misses - 1)
    next_card_wins_or_misses(deck, misses - 1)
  }
}

proof fn next_card_wins_or_misses(deck: Deck, misses: Int) {
  require 0 <= misses <= deck.losing_cards()
  claim still_going(deck, misses) == shuffles_with(deck, misses) + still_going(deck, misses + 1)

  choose_one_more(deck.losing_cards(), misses)
}

proof fn choose_one_more(n: Int, k: Int) {
  require n >= 0
  claim choose(n, k + 1) * (k + 1) == choose(n, k) * (n - k)

  if n > 0 {
    choose_one_more(n - 1, k)
    choose_one_more(n - 1, k - 1)
  }
}
