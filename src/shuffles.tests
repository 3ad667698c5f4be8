import ./games { ClubGame, SmallGame, plan_for }
import ./plan { Consolation, Deck }

fn shuffles_of(deck: Deck) -> Shuffles {
  Shuffles(Cards { jackpot_cards: deck.jackpot_cards, prizes: deck.prizes() })
}

// One jackpot card, a $10 card, a $5 card and a blank.
const four_cards = Deck {
  cards: 4,
  consolation: [Consolation { cards: 1, prize: 10 }, Consolation { cards: 1, prize: 5 }],
}

test "no card pays twice" {
  shuffles = shuffles_of(four_cards)
  expect shuffles.consolation_range(0) == (0, 0)
  expect shuffles.consolation_range(1) == (0, 10)
  expect shuffles.consolation_range(2) == (5, 15)
  expect shuffles.consolation_range(3) == (15, 15)
}

test "two misses pay $5, $10 or $15, in two shuffles each" {
  shuffles = shuffles_of(four_cards)
  expect shuffles.count_over(2, 4.99).to_u64() == 6
  expect shuffles.count_over(2, 5).to_u64() == 4
  expect shuffles.count_over(2, 14.99).to_u64() == 2
  expect shuffles.count_over(2, 15).to_u64() == 0
}

test "a lone jackpot card is as likely in one place as another, even in a double deck" {
  consolation = List.filled_by(12, rank => Consolation { cards: 8, prize: Money(5 * rank) })
  shuffles = shuffles_of(Deck { cards: 104, consolation })
  for misses in 0..104 {
    expect shuffles.chance_of(shuffles.count(misses)).fraction() == "1/104"
  }
}

test "every shuffle is counted once" {
  deck = Deck { ..four_cards, cards: 54, jackpot_cards: each(1, 2, 4, 52) }
  shuffles = shuffles_of(deck)
  var count = Nat.zero()
  for misses in 0..=deck.losing_cards() { count = count.add(shuffles.count(misses)) }
  expect shuffles.chance_of(count).fraction() == "1"
}

fn Shuffles.totals_kept(self) -> Int { @hands.others.sum(tally => tally.size()) }

test "a few gifts in a large deck need no more than a total for each set of gifts" {
  gifts: List<Amount> = [19.99, 24.95, 49.50, 74.25, 99.98, 149.49]
  consolation = gifts.map(prize => Consolation { cards: 1, prize })
  expect shuffles_of(Deck { cards: 200, consolation }).totals_kept() <= 64
}

// There's a total at most for each choice of how many cards of each prize a hand holds. The largest
// pile of equal cards should cost nothing, whatever it pays, and however the plan splits it up.
fn most_totals(deck: Deck) -> Int {
  var piles = Map<Amount, Int>()
  piles[0] = deck.losing_cards() - deck.consolation_cards()
  for kind in deck.consolation { piles.get_or_insert(kind.prize, 0) += kind.cards }

  var choices = 1
  for cards in piles.values().sorted()[..piles.size - 1] { choices *= cards + 1 }
  choices
}

test "a deck's commonest card takes no memory, whether or not it pays" (
  small: SmallGame,
  club: ClubGame,
) {
  for deck in [plan_for(small.game()).deck, plan_for(club.game()).deck] {
    expect shuffles_of(deck).totals_kept() <= most_totals(deck)
  }
}
