// Six cards, of which two pay $20, and one is a consolation card that pays nothing.
const template = `
  {
    "deck": {
      "cards": 6,
      "jackpot_cards": 2,
      "consolation": [
        { "cards": 1, "prize": 20 }, { "cards": 1, "prize": 0 }, { "cards": 1, "prize": 20 }
      ]
    },
    "dates": { "first": "2027-03-05", "final": "2027-04-16" },
    "shares": { "jackpot_percent": 50 },
    "takings": [{ "from_jackpot": 0, "weekly": 200 }],
    "opening_jackpot": 100,
    "loss_limit_percent": 10,
    "played": [PLAYED]
  }
  `

const blank = `{ "takings": 1 }`
const twenty = `{ "takings": 1, "prize": 20 }`
const off = `{ "called_off": true }`

fn after(entries: [Str]) -> Plan { Plan.parse(template.replace("PLAYED", entries.join(", "))) }

fn refusal(plan: Plan) -> Text {
  _ = check_played(plan) catch mistake { return mistake.message() }
  "accepted"
}

test "each drawn week takes out one card that pays just its prize" {
  expect check_played(after([off])) == after([]).deck.face_down()
  expect check_played(after([twenty])).prizes.sorted() == [0, 0, 20]
  expect check_played(after([blank, off, blank])).prizes == [20, 20]
  expect check_played(after([twenty, blank, twenty, blank]))
    == Cards { jackpot_cards: 2, prizes: [] }
}

test "a card that the deck no longer has, or never had, is refused" {
  expect refusal(after([twenty, twenty, off, twenty]))
    == "played: week 4 turns a losing card that pays $20.00, but the deck has none left"
  expect refusal(after([blank, blank, blank]))
    == "played: week 3 turns a losing card that pays $0.00, but the deck has none left"
  expect refusal(after([`{ "takings": 1, "prize": 19.99 }`]))
    == "played: week 1 turns a losing card that pays $19.99, but the deck has none left"
}

test "the final week can't be entered, even as called off" {
  six_weeks = [off, off, off, off, off, off]
  expect refusal(after(six_weeks)) == "accepted"
  expect refusal(after([six_weeks.join(", "), each(off, blank, "{blank}, {blank}")]))
    == "played: week 7 can't be entered, since it's the final week, and that night ends the season"
}

test "a drawn week needs its takings" {
  expect refusal(after([off, each(`{}`, `{ "prize": 20 }`, `{ "called_off": false }`)]))
    == "played: week 2 needs its takings, unless it was called off"
  expect refusal(after([`{ "takings": 0, "called_off": false }`])) == "accepted"
}

test "a called-off week has no takings or prize, even of 0" {
  expect refusal(after([`{ "called_off": true, "takings": 0 }`]))
    == "played: week 1 was called off, so it can't have takings"
  expect refusal(after([`{ "called_off": true, "prize": 0 }`]))
    == "played: week 1 was called off, so it can't have a prize"
}

test "the earliest week at fault is named, whatever is wrong later" {
  faults = [`{}`, `{ "takings": 1, "prize": 5 }`, `{ "called_off": true, "prize": 20 }`]
  plan = after([off, each(faults), each(faults), off, off, off, off])
  expect refusal(plan).starts_with("played: week 2 ")
}

test "an opening jackpot is needed once any week has been played" {
  expect refusal(Plan { ..after([each(blank, off)]), opening_jackpot: none })
    == "opening_jackpot: is needed once weeks have been played"
  expect refusal(Plan { ..after([]), opening_jackpot: none }) == "accepted"
}
