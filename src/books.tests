const example: [u8] = embed "../examples/queen-of-hearts.json"

test "the crowd grows in the week after the jackpot reaches a tier" {
  weeks = weekly_books(Plan.parse(example), 520)
  expect weeks[..4].map(books => books.jackpot) == [520, 760, 1000, 1360]
  expect weeks[..4].map(books => books.takings) == [0, 600, 1200, 2100]
  expect weekly_books(Plan.parse(example), 519.99)[3].takings == 1800
}

test "two weeks and a consolation prize, worked by hand" {
  books = weekly_books(Plan.parse(example), 500)[2].with_consolation(50)
  expect books == Books {
    seed: 500,
    takings: 1200,
    jackpot: 980,
    raffle_prizes: 120,
    consolation_prizes: 50,
    expenses: 500,
    proceeds: 50,
  }
}

test "odd cents stay with the charity" {
  plan = Plan { ..Plan.parse(example), takings: [Tier { from_jackpot: 0, weekly: 0.39 }] }
  books = weekly_books(plan, 0)[1]
  expect books.jackpot == 0.15 and books.raffle_prizes == 0.03 and books.expenses == 410
  expect books.proceeds == -409.79
}

test "the books stop at the final date, or when the deck runs out" {
  expect weekly_books(Plan.parse(example), 0).size == 1 + 16
  expect weekly_books(Plan.parse(example.replace("54", "12")), 0).size == 1 + 12
}
