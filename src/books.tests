import ./examples { example }

test "the crowd grows in the week after the jackpot reaches a tier" {
  weeks = weekly_books(Plan.parse(example), 520)
  expect weeks[..4].map(books => books.jackpot) == [520, 760, 1000, 1360]
  expect weeks[..4].map(books => books.takings) == [0, 600, 1200, 2100]
  expect weekly_books(Plan.parse(example), 519.99)[3].takings == 1800
}

test "two weeks and a consolation prize, worked by hand" {
  books = weekly_books(Plan.parse(example), 500)[2].with_consolation(50)
  expect books == Books {
    seed: 500,
    takings: 1200,
    jackpot: 980,
    raffle_prizes: 120,
    consolation_prizes: 50,
    expenses: 500,
    proceeds: 50,
  }
}

test "odd cents stay with the charity" {
  plan = Plan { ..Plan.parse(example), takings: [Tier { from_jackpot: 0, weekly: 0.39 }] }
  books = weekly_books(plan, 0)[1]
  expect books.jackpot == 0.15 and books.raffle_prizes == 0.03 and books.expenses == 410
  expect books.proceeds == -409.79
}

test "the books stop at the final date, or when the deck runs out" {
  expect weekly_books(Plan.parse(example), 0).size == 1 + 16
  expect weekly_books(Plan.parse(example.replace("54", "12")), 0).size == 1 + 12
}

test "played weeks go in as they were, and the next week follows the real jackpot" {
  played: List<Entry> = [
    Entry { takings: 712 },
    Entry { takings: 655.55, prize: 250, expenses: 85 },
    Entry { called_off: true },
    Entry { called_off: true, expenses: 15 },
  ]
  weeks = weekly_books(Plan { ..Plan.parse(example), played }, 500)
  expect weeks[1..6].map(books => books.jackpot) == [784.80, 1047.02, 1047.02, 1047.02, 1407.02]
  expect weeks[1..6].map(books => books.proceeds) == [-71.80, -95.40, -95.40, -110.40, 257.10]
  expect weeks[5] == Books {
    seed: 500,
    takings: 2267.55,
    jackpot: 1407.02,
    raffle_prizes: 226.75,
    consolation_prizes: 250,
    expenses: 626.68,
    proceeds: 257.10,
  }
}

test "a called-off week makes the deck last longer, but doesn't move the final date" {
  played: List<Entry> = [Entry { called_off: true }, Entry { takings: 600 }]
  expect weekly_books(Plan { ..Plan.parse(example), played }, 0).size == 1 + 16
  expect weekly_books(Plan { ..Plan.parse(example.replace("54", "12")), played }, 0).size == 1 + 13
}
