// The plans in examples/, and the reports that they give.
import ./model { Game, Pile }

pub const example: [u8] = embed "../examples/queen-of-hearts.json"
pub const example_report: [u8] = embed "../examples/queen-of-hearts.txt"
pub const under_way: [u8] = embed "../examples/under-way.json"
pub const under_way_report: [u8] = embed "../examples/under-way.txt"

// The first of them, for the model.
pub const example_game = Game {
  jackpot_cards: 1,
  blanks: 44,
  consolation: [
    Pile { cards: 2, prize: 250_00 },
    Pile { cards: 3, prize: 100_00 },
    Pile { cards: 4, prize: 50_00 },
  ],
  final_week: 16,
  to_jackpot: 400_000,
  to_winner: 100_000,
  fee: 25_000,
  setup: 350_00,
  weekly: 60_00,
  tiers: [
    (0, 600_00),
    (1000_00, 900_00),
    (2500_00, 1600_00),
    (5000_00, 3000_00),
    (10000_00, 4500_00),
  ],
  limit: 50_000,
}
