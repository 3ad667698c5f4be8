import ./games { plain_game, plan_for }
import ./model { Game, Pile }

// Six cards, of which two pay $20, and one is a consolation card that pays nothing.
const six_cards = Game {
  ..plain_game,
  jackpot_cards: 2,
  blanks: 1,
  consolation: [
    Pile { cards: 1, prize: 20_00 },
    Pile { cards: 1, prize: 0 },
    Pile { cards: 1, prize: 20_00 },
  ],
  final_week: 7,
}

const blank = `{ "takings": 1 }`
const twenty = `{ "takings": 1, "prize": 20 }`
const off = `{ "called_off": true }`

fn cards_after(entries: [Str], opening_jackpot: Int? = 100_00) -> Cards {
  check_played(plan_for(six_cards, opening_jackpot, entries))
}

fn refusal(entries: [Str], opening_jackpot: Int? = 100_00) -> Text {
  _ = cards_after(entries, opening_jackpot) catch Mistake(mistake) { return mistake.message() }
  "accepted"
}

test "each drawn week takes out one card that pays just its prize" {
  expect cards_after([off]) == Cards { jackpot_cards: 2, prizes: plan_for(six_cards).deck.prizes() }
  expect cards_after([twenty]).prizes.sorted() == [0, 0, 20]
  expect cards_after([blank, off, blank]).prizes == [20, 20]
  expect cards_after([twenty, blank, twenty, blank]) == Cards { jackpot_cards: 2, prizes: [] }
}

test "a card that the deck no longer has, or never had, is refused" {
  expect refusal([twenty, twenty, off, twenty])
    == "played: week 4 turns a losing card that pays $20.00, but the deck has none left"
  expect refusal([blank, blank, blank])
    == "played: week 3 turns a losing card that pays $0.00, but the deck has none left"
  expect refusal([`{ "takings": 1, "prize": 19.99 }`])
    == "played: week 1 turns a losing card that pays $19.99, but the deck has none left"
}

test "the final week can't be entered, even as called off" {
  six_weeks = [off, off, off, off, off, off]
  expect refusal(six_weeks) == "accepted"
  expect refusal([six_weeks.join(", "), each(off, blank, "{blank}, {blank}")])
    == "played: week 7 can't be entered, since it's the final week, and that night ends the season"
}

test "a drawn week needs its takings" {
  expect refusal([off, each(`{}`, `{ "prize": 20 }`, `{ "called_off": false }`)])
    == "played: week 2 needs its takings, unless it was called off"
  expect refusal([`{ "takings": 0, "called_off": false }`]) == "accepted"
}

test "a called-off week has no takings or prize, even of 0" {
  expect refusal([`{ "called_off": true, "takings": 0 }`])
    == "played: week 1 was called off, so it can't have takings"
  expect refusal([`{ "called_off": true, "prize": 0 }`])
    == "played: week 1 was called off, so it can't have a prize"
}

test "the earliest week at fault is named, whatever is wrong later" {
  faults = [`{}`, `{ "takings": 1, "prize": 5 }`, `{ "called_off": true, "prize": 20 }`]
  entries = [off, each(faults), each(faults), off, off, off, off]
  expect refusal(entries).starts_with("played: week 2 ")
}

test "an opening jackpot is needed once any week has been played" {
  expect refusal([each(blank, off)], opening_jackpot: none)
    == "opening_jackpot: is needed once weeks have been played"
  expect refusal([], opening_jackpot: none) == "accepted"
}
