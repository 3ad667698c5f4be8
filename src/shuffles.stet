// Counts the courses that a season can take. Turning cards at random is the same as dealing from a
// shuffled deck, so each order of the deck is one equally likely course. All that matters to the
// money is the *hand* of losing cards that come before the first jackpot card: how many misses it
// holds, and what they pay.
import big { Integer, Nat }
import ./chance { Chance, quotient, times }
import ./money { Amount, Money, cent }
import ./plan { Cards }
import ./tally { AnyAmount, Tally }

part hands, proofs/hands, proofs/shuffles, proofs/card_by_card, proofs/known_cards

// `counts` and `per_hand` are indexed by the number of misses.
pub type Shuffles {
  pub readonly deck: Cards,
  hands: Hands,
  all_prizes: Money,
  counts: List<Nat>,
  per_hand: List<Nat>,
  pub readonly all: Nat,
}
  claim @counts.size == @per_hand.size == @deck.losing_cards() + 1
  claim @hands.prizes == @deck.prizes and @all_prizes == @deck.prizes.sum()
  claim every misses in 0..@counts.size { @counts[misses].value() == shuffles_with(@deck, misses) }
  claim every misses in 0..@per_hand.size {
    @per_hand[misses].value() == shuffles_per_hand(@deck, misses)
  }
  claim @all.value() == factorial(@deck.size())

pub fn Shuffles.new(deck: Cards) -> Shuffles {
  claim result.deck == deck

  orders = factorials(deck.size())
  per_hand = List.filled_by(deck.losing_cards() + 1, misses => {
    times(orders[misses], deck.jackpot_cards).mul(orders[deck.size() - misses - 1])
  })

  hand_counts = binomials(deck.losing_cards())
  counts = List.filled_by(per_hand.size, misses => hand_counts[misses].mul(per_hand[misses]))
  hands = Hands(deck.prizes)
  all_prizes = deck.prizes.sum()
  Shuffles { deck, hands, all_prizes, counts, per_hand, all: orders[deck.size()] }
}

// How many shuffles have just this many misses.
pub fn Shuffles.count(self, misses: Size) -> Nat {
  claim result.value() == shuffles_with(@deck, misses)

  @counts[misses]
}

// How many of those pay more than `amount` in consolation prizes.
pub fn Shuffles.count_over(self, misses: Size, amount: Money) -> Nat {
  claim result.value() == shuffles_over(@deck, misses, amount)

  // The searches for an opening jackpot mostly ask about amounts that no hand comes near.
  if amount >= @all_prizes { return Nat.zero() }
  if amount < 0 {
    proof all_shuffles_over(@deck, misses, amount)
    return @counts[misses]
  }

  @hands.count_over(misses, amount).mul(@per_hand[misses])
}

// The least and the most that this many misses can pay.
pub fn Shuffles.consolation_range(self, misses: Size) -> (Money, Money) {
  claim 0 <= result.0 <= result.1
  claim always_pays(@deck, misses, result.0) and not always_pays(@deck, misses, result.0 + cent)
  claim never_exceeds(@deck, misses, result.1) and not never_exceeds(@deck, misses, result.1 - cent)

  @hands.range(misses)
}

// The consolation prizes of all the shuffles, added up. A card pays when it lies above every
// jackpot card, and among itself and those, each is on top equally often.
pub fn Shuffles.consolation_cents(self) -> Integer {
  shuffles_per_card = quotient(@all, Nat.from_u64(u64(@deck.jackpot_cards + 1)))
  shuffles_per_card.to_integer().mul_int(@all_prizes.units)
}

pub fn Shuffles.chance_of(self, take count: Nat) -> Chance {
  claim result.ways == old count and result.out_of.value() == factorial(@deck.size())

  Chance { ways: count, out_of: @all }
}

fn factorials(last: Size) -> List<Nat> {
  claim result.size == last + 1 and every n in 0..=last { result[n].value() == factorial(n) }

  var products: List<Nat> = [Nat.from_u64(1)]
  for n in 0..last { products.push(times(products[n], n + 1)) }
  products
}

// What the counts mean, for claims.

// How many ways there are to pick `size` of these cards that pay more than `amount`. Each card is
// either left out or picked once, so a removed card never returns.
pub spec fn hands_over(prizes: [Amount], size: Int, amount: Money) -> Int {
  claim result >= 0
  claim if size < 0 or size > prizes.size { result == 0 }

  // No season pays more in consolation prizes than the deck holds.
  claim if amount >= prizes.sum() { result == 0 }

  last = prizes.last() else return if size == 0 and amount < 0 { 1 } else { 0 }
  rest = prizes[..prizes.size - 1]
  hands_over(rest, size, amount) + hands_over(rest, size - 1, amount - last)
}

// The hand comes first in any order, then any jackpot card, and then the rest in any order.
pub spec fn shuffles_per_hand(deck: Cards, misses: Int) -> Int {
  claim result >= 1

  factorial(misses) * deck.jackpot_cards * factorial(deck.size() - misses - 1)
}

pub spec fn shuffles_over(deck: Cards, misses: Int, amount: Money) -> Int {
  hands_over(deck.prizes, misses, amount) * shuffles_per_hand(deck, misses)
}

pub spec fn shuffles_with(deck: Cards, misses: Int) -> Int {
  choose(deck.losing_cards(), misses) * shuffles_per_hand(deck, misses)
}

// The game itself, with no formula for hands. `left` has the prizes of the losing cards that are
// still face down. This counts the orders of the cards that are left in which just `misses` more
// are turned before a jackpot card, and pay more than `amount`.
pub spec fn turn_cards(left: [Amount], jackpot_cards: Int, misses: Int, amount: Money) -> Int {
  decreases misses

  // Any jackpot card comes next, and the cards behind it may lie in any order.
  if misses <= 0 {
    return if amount < 0 { jackpot_cards * factorial(left.size + jackpot_cards - 1) } else { 0 }
  }

  // Any losing card comes next. It pays its prize, and is removed for good.
  range_list(0, left.size)
    .sum(at => turn_cards(left.without(at), jackpot_cards, misses - 1, amount - left[at]))
}

// The formula counts just what turning the cards one at a time would.
pub proof fn formula_is_the_game(deck: Cards, misses: Int, amount: Money) {
  require misses >= 0
  claim shuffles_over(deck, misses, amount)
    == turn_cards(deck.prizes, deck.jackpot_cards, misses, amount)

  turns_by_hands(deck.prizes, deck.jackpot_cards, misses, amount)
}

// The same game, but counting only the orders that begin with cards that pay `turned`. `misses` and
// `amount` are about the cards that come after those.
pub spec fn turn_after(
  left: [Amount],
  jackpot_cards: Int,
  turned: [Amount],
  misses: Int,
  amount: Money,
) -> Int {
  decreases turned.size

  first = turned.first() else return turn_cards(left, jackpot_cards, misses, amount)
  range_list(0, left.size).sum(at => if left[at] == first {
    turn_after(left.without(at), jackpot_cards, turned[1..], misses, amount)
  } else {
    0
  })
}

// Every shuffle with this many misses pays at least `amount` in consolation prizes.
pub spec fn always_pays(deck: Cards, misses: Int, amount: Money) -> Bool {
  shuffles_over(deck, misses, amount - cent) == shuffles_with(deck, misses)
}

pub spec fn never_exceeds(deck: Cards, misses: Int, amount: Money) -> Bool {
  shuffles_over(deck, misses, amount) == 0
}

// The counts add up to all the orders of the deck, so no chance is lost or made up.
pub proof fn every_shuffle_is_counted(deck: Cards) {
  claim range_list(0, deck.losing_cards() + 1).sum(n => shuffles_with(deck, n))
    == factorial(deck.size())

  ended_or_still_going(deck, deck.losing_cards() + 1)
}

pub spec fn choose(n: Int, k: Int) -> Int {
  claim if k < 0 or k > n >= 0 { result == 0 }
  claim if k == 0 { result == 1 }
  claim result >= if 0 <= k <= n { 1 } else { 0 }

  if n <= 0 {
    return if k == 0 { 1 } else { 0 }
  }

  choose(n - 1, k) + choose(n - 1, k - 1)
}

pub spec fn factorial(n: Int) -> Int {
  claim result >= 1

  if n <= 0 { 1 } else { factorial(n - 1) * n }
}
