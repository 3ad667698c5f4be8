{
  "deck": {
    "cards": 54,
    "consolation": [
      { "cards": 2, "prize": 250 },
      { "cards": 3, "prize": 100 },
      { "cards": 4, "prize": 50 }
    ]
  },
  "dates": { "first": "2027-02-05", "final": "2027-05-21" },
  "shares": { "jackpot_percent": 40, "raffle_winner_percent": 10, "fee_percent": 2.5 },
  "expenses": { "setup": 350, "weekly": 60 },
  "takings": [
    { "from_jackpot": 0, "weekly": 600 },
    { "from_jackpot": 1000, "weekly": 900 },
    { "from_jackpot": 2500, "weekly": 1600 },
    { "from_jackpot": 5000, "weekly": 3000 },
    { "from_jackpot": 10000, "weekly": 4500 }
  ],
  "opening_jackpot": 500,
  "loss_limit_percent": 5,
  "played": [
    { "takings": 712 },
    { "takings": 655.55, "prize": 250, "expenses": 85 },
    { "called_off": true }
  ]
}
