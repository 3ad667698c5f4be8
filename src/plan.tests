import ./examples { example }

// Why the example is refused once `original` is replaced in it.
pub fn refusal(original: Str, replacement: Str) -> Text {
  _ = Plan.parse(example.replace(original, replacement)) catch e { return "{e.path}: {e.reason}" }
  "accepted"
}

test "the example is read" {
  plan = Plan.parse(example)
  expect plan.deck.losing_cards() == 53
  expect plan.shares.fee_percent == 2.5
  expect plan.dates.final_week() == 16
  expect plan.dates.of_week(1) == plan.dates.first and plan.dates.of_week(16) == plan.dates.final
}

test "a deck has room for its special cards" {
  expect refusal("54", "10") == "accepted"
  expect refusal("54", "9") == "deck: has more jackpot and consolation cards than cards"
  expect refusal("54", each("0", "1001")) == "deck.cards: must be 1 to 1000"
}

test "the final date is one of the weekly draws" {
  expect refusal("05-21", "02-05") == "accepted"
  expect refusal("05-21", "01-29") == "dates: the final date is before the first"
  expect refusal("05-21", "05-22")
    == "dates: the final date must be on the same day of the week as the first"
}

test "no more than the takings is shared out" {
  expect refusal("2.5", "50") == "accepted"
  expect refusal("2.5", "50.0001") == "shares: add up to more than 100%"
}

test "every jackpot has exactly one row of takings" {
  expect refusal(`"from_jackpot": 0`, `"from_jackpot": 1`)
    == "takings: must begin with a row whose from_jackpot is 0"
  expect refusal("2500", each("1000", "999"))
    == "takings: each row's from_jackpot must be larger than the one before"
}

test "amounts are whole cents, and in range" {
  expect refusal("350", each("-0.01", "1000000000000.01"))
    == "expenses.setup: must be from 0 to a trillion"
  expect refusal("350", "350.001").starts_with("expenses.setup: ")
}

test "the loss limit is less than certainty" {
  expect refusal(`limit_percent": 5`, `limit_percent": 100`)
    == "loss_limit_percent: must be at least 0 and less than 100"
}

test "a misspelled expense isn't taken for no expense" {
  expect refusal("setup", "set_up").starts_with("expenses.set_up: ")
}

test "a plan with no takings is refused" {
  source = example.utf8_lossy()
  rows = source[
    (source.find_bytes(`"takings"`) else never)..(source.find_bytes(`"opening_jackpot"`) else never)
  ]
  expect refusal(rows, `"takings": [],`) == "takings: must begin with a row whose from_jackpot is 0"
  expect refusal(rows, "") == "takings: is needed"
}

test "a required figure is never guessed" {
  (written, path) = each(
    (`"cards": 54,`, "deck.cards"),
    (`"cards": 2,`, "deck.consolation[0].cards"),
    (`, "prize": 250`, "deck.consolation[0].prize"),
    (`"first": "2027-02-05",`, "dates.first"),
    (`, "final": "2027-05-21"`, "dates.final"),
    (`"jackpot_percent": 40,`, "shares.jackpot_percent"),
    (`"from_jackpot": 0,`, "takings[0].from_jackpot"),
    (`, "weekly": 600`, "takings[0].weekly"),
    (",\n  \"loss_limit_percent\": 5", "loss_limit_percent"),
  )
  expect refusal(written, "") == "{path}: is needed"
}

test "what's left out is one jackpot card, and no other prizes or expenses" {
  plan = Plan.parse(`
    {
      "deck": { "cards": 52 },
      "dates": { "first": "2027-02-05", "final": "2027-02-05" },
      "shares": { "jackpot_percent": 50 },
      "takings": [{ "from_jackpot": 0, "weekly": 100 }],
      "loss_limit_percent": 5
    }
    `)
  expect plan.deck == Deck { cards: 52, jackpot_cards: 1, consolation: [] }
  expect plan.shares == Shares { jackpot_percent: 50, raffle_winner_percent: 0, fee_percent: 0 }
  expect plan.expenses == Expenses { setup: 0, weekly: 0 }
  expect plan.opening_jackpot is none and plan.played.is_empty()
  expect plan.round_suggestion_to is none
}

fn entry_refusal(entry: Str) -> Text {
  refusal(`"loss_limit_percent"`, "\"played\": [{entry}], \"loss_limit_percent\"")
}

test "a played week's amounts have the usual limits" {
  name = each("takings", "prize", "expenses")
  expect entry_refusal("\{\"{name}\": 1000000000000}") == "accepted"
  expect entry_refusal("\{\"{name}\": {each("-0.01", "1000000000000.01")}}")
    == "played[0].{name}: must be from 0 to a trillion"
  expect entry_refusal("\{\"{name}\": 0.001}").starts_with("played[0].{name}: ")
}

test "a misspelled prize isn't taken for no prize" {
  expect entry_refusal(`{ "takings": 1, "price": 50 }`).starts_with("played[0].price: ")
}
