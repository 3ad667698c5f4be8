// Whole reports, word for word, as the command prints them. Rounded ones are in rounding.tests.
import server/scenarios
import ./command { expect_report }
import ./examples { example, example_report, under_way, under_way_report }
import ./games { json_for, plain_game, thirteen_cards }
import ./model { Game, Pile }

// Before the season.

test "an empty list of played weeks changes nothing" with scenarios {
  source = example.replace(`"opening_jackpot"`, `"played": [], "opening_jackpot"`)
  expect_report(source, example_report)
}

test "takings that fall as the jackpot grows" with scenarios {
  game = Game {
    ..plain_game,
    consolation: [Pile { cards: 1, prize: 40_00 }],
    tiers: [(0, 400_00), (500_00, 100_00)],
    limit: 200_000,
  }

  expect_report(json_for(game), """
    THE SEASON
    A deck of 5, with 1 jackpot card and 1 consolation card.
    The first draw is on 2027-03-05.
    On 2027-03-26 (week 4), drawing continues until someone wins.

    LARGEST AFFORDABLE OPENING JACKPOT: $299.99
    Your limit on the chance of an overall loss is 20%.
    With this jackpot, the chance is 20.00% (exactly 1/5).
    At worst you lose $99.99, if the season ends in week 1.
    Every smaller opening jackpot is within the limit too.

    PROCEEDS, WITH AN OPENING JACKPOT OF $299.99
                            Proceeds  Less the seed
    Lowest possible          $200.00        -$99.99
    9 seasons in 10 reach    $200.00        -$99.99
    Half of seasons reach    $450.00        $150.01
    1 season in 10 reaches   $460.00        $160.01
    Highest possible         $500.00        $200.01
    Average                  $390.00         $90.01

    The chance of an overall loss is 20.00% (exactly 1/5).
    That is within your limit of 20%.

    WHERE THE MONEY GOES
                                 Worst course  Best course
    Ends in week                            1            4
    In:  takings                      $400.00    $1,000.00
         seed money                   $299.99      $299.99
    Out: jackpot                      $499.99      $799.99
         raffle winners' prizes         $0.00        $0.00
         consolation prizes             $0.00        $0.00
         expenses                       $0.00        $0.00
         proceeds                     $200.00      $500.00

    WHEN THE JACKPOT IS WON
    Week        Date  Chance  Exactly  Jackpot  Proceeds from       to
    1     2027-03-05  20.00%      1/5  $499.99        $200.00  $200.00
    2     2027-03-12  20.00%      1/5  $699.99        $360.00  $400.00
    3     2027-03-19  20.00%      1/5  $749.99        $410.00  $450.00
    4     2027-03-26  40.00%      2/5  $799.99        $460.00  $500.00

    """)
}

test "chances that are nearly 0% and nearly 100%" with scenarios {
  game = Game {
    ..plain_game,
    jackpot_cards: 10,
    blanks: 10,
    final_week: 13,
    setup: 525_00,
    limit: 50_000,
  }

  expect_report(json_for(game), """
    THE SEASON
    A deck of 20, with 10 jackpot cards and 0 consolation cards.
    The first draw is on 2027-03-05.
    On 2027-05-28 (week 13), drawing continues until someone wins.

    LARGEST AFFORDABLE OPENING JACKPOT: NONE
    No opening jackpot keeps the chance of an overall loss within 5%.
    Starting from $0.00, it is >99.99% (exactly 184755/184756).

    PROCEEDS, WITH AN OPENING JACKPOT OF $0.00
                            Proceeds  Less the seed
    Lowest possible         -$475.00       -$475.00
    9 seasons in 10 reach   -$475.00       -$475.00
    Half of seasons reach   -$425.00       -$425.00
    1 season in 10 reaches  -$325.00       -$325.00
    Highest possible          $25.00         $25.00
    Average                 -$429.55       -$429.55

    The chance of an overall loss is >99.99% (exactly 184755/184756).
    That is OVER your limit of 5%.

    WHERE THE MONEY GOES
                                 Worst course  Best course
    Ends in week                            1           11
    In:  takings                      $100.00    $1,100.00
         seed money                     $0.00        $0.00
    Out: jackpot                       $50.00      $550.00
         raffle winners' prizes         $0.00        $0.00
         consolation prizes             $0.00        $0.00
         expenses                     $525.00      $525.00
         proceeds                    -$475.00       $25.00

    WHEN THE JACKPOT IS WON
    Week        Date  Chance   Exactly  Jackpot  Proceeds from        to
    1     2027-03-05  50.00%       1/2   $50.00       -$475.00  -$475.00
    2     2027-03-12  26.32%      5/19  $100.00       -$425.00  -$425.00
    3     2027-03-19  13.16%      5/38  $150.00       -$375.00  -$375.00
    4     2027-03-26   6.19%    20/323  $200.00       -$325.00  -$325.00
    5     2027-04-02   2.71%   35/1292  $250.00       -$275.00  -$275.00
    6     2027-04-09   1.08%     7/646  $300.00       -$225.00  -$225.00
    7     2027-04-16   0.39%    5/1292  $350.00       -$175.00  -$175.00
    8     2027-04-23   0.12%    5/4199  $400.00       -$125.00  -$125.00
    9     2027-04-30   0.03%   5/16796  $450.00        -$75.00   -$75.00
    10    2027-05-07   0.01%   5/92378  $500.00        -$25.00   -$25.00
    11    2027-05-14  <0.01%  1/184756  $550.00         $25.00    $25.00

    """)
}

test "a chance that prints as the limit, but is over it" with scenarios {
  game = Game { ..plain_game, blanks: 53, final_week: 2, limit: 18_500 }
  expect_report(json_for(game, 75_00), """
    THE SEASON
    A deck of 54, with 1 jackpot card and 0 consolation cards.
    The first draw is on 2027-03-05.
    On 2027-03-12 (week 2), drawing continues until someone wins.

    LARGEST AFFORDABLE OPENING JACKPOT: $50.00
    Your limit on the chance of an overall loss is 1.85%.
    With this jackpot, the chance is 0% (exactly 0).
    At worst you lose nothing.
    Every smaller opening jackpot is within the limit too.

    PROCEEDS, WITH AN OPENING JACKPOT OF $75.00
                            Proceeds  Less the seed
    Lowest possible           $50.00        -$25.00
    9 seasons in 10 reach    $100.00         $25.00
    Half of seasons reach    $100.00         $25.00
    1 season in 10 reaches   $100.00         $25.00
    Highest possible         $100.00         $25.00
    Average                   $99.07         $24.07

    The chance of an overall loss is 1.85% (exactly 1/54).
    That is OVER your limit of 1.85%.

    WHERE THE MONEY GOES
                                 Worst course  Best course
    Ends in week                            1            2
    In:  takings                      $100.00      $200.00
         seed money                    $75.00       $75.00
    Out: jackpot                      $125.00      $175.00
         raffle winners' prizes         $0.00        $0.00
         consolation prizes             $0.00        $0.00
         expenses                       $0.00        $0.00
         proceeds                      $50.00      $100.00

    WHEN THE JACKPOT IS WON
    Week        Date  Chance  Exactly  Jackpot  Proceeds from       to
    1     2027-03-05   1.85%     1/54  $125.00         $50.00   $50.00
    2     2027-03-12  98.15%    53/54  $175.00        $100.00  $100.00

    """)
}

test "odd cents in the takings, and half a cent in the average" with scenarios {
  game = Game { ..plain_game, blanks: 1, final_week: 2, tiers: [(0, 100_05)], limit: 0 }
  expect_report(json_for(game), """
    THE SEASON
    A deck of 2, with 1 jackpot card and 0 consolation cards.
    The first draw is on 2027-03-05.
    On 2027-03-12 (week 2), drawing continues until someone wins.

    LARGEST AFFORDABLE OPENING JACKPOT: $50.03
    Your limit on the chance of an overall loss is 0%.
    With this jackpot, the chance is 0% (exactly 0).
    At worst you lose nothing.
    Every smaller opening jackpot is within the limit too.

    PROCEEDS, WITH AN OPENING JACKPOT OF $50.03
                            Proceeds  Less the seed
    Lowest possible           $50.03          $0.00
    9 seasons in 10 reach     $50.03          $0.00
    Half of seasons reach    $100.06         $50.03
    1 season in 10 reaches   $100.06         $50.03
    Highest possible         $100.06         $50.03
    Average                   $75.04         $25.01

    The chance of an overall loss is 0% (exactly 0).
    That is within your limit of 0%.

    WHERE THE MONEY GOES
                                 Worst course  Best course
    Ends in week                            1            2
    In:  takings                      $100.05      $200.10
         seed money                    $50.03       $50.03
    Out: jackpot                      $100.05      $150.07
         raffle winners' prizes         $0.00        $0.00
         consolation prizes             $0.00        $0.00
         expenses                       $0.00        $0.00
         proceeds                      $50.03      $100.06

    WHEN THE JACKPOT IS WON
    Week        Date  Chance  Exactly  Jackpot  Proceeds from       to
    1     2027-03-05  50.00%      1/2  $100.05         $50.03   $50.03
    2     2027-03-12  50.00%      1/2  $150.07        $100.06  $100.06

    """)
}

test "a deck of one card" with scenarios {
  game = Game {
    ..plain_game,
    blanks: 0,
    final_week: 5,
    setup: 20_00,
    weekly: 5_00,
    tiers: [(0, 300_00)],
    limit: 100_000,
  }

  expect_report(json_for(game), """
    THE SEASON
    A deck of 1, with 1 jackpot card and 0 consolation cards.
    The first draw is on 2027-03-05.
    On 2027-04-02 (week 5), drawing continues until someone wins.

    LARGEST AFFORDABLE OPENING JACKPOT: $125.00
    Your limit on the chance of an overall loss is 10%.
    With this jackpot, the chance is 0% (exactly 0).
    At worst you lose nothing.
    Every smaller opening jackpot is within the limit too.

    PROCEEDS, WITH AN OPENING JACKPOT OF $125.00
                            Proceeds  Less the seed
    Lowest possible          $125.00          $0.00
    9 seasons in 10 reach    $125.00          $0.00
    Half of seasons reach    $125.00          $0.00
    1 season in 10 reaches   $125.00          $0.00
    Highest possible         $125.00          $0.00
    Average                  $125.00          $0.00

    The chance of an overall loss is 0% (exactly 0).
    That is within your limit of 10%.

    WHERE THE MONEY GOES
                                 Worst course  Best course
    Ends in week                            1            1
    In:  takings                      $300.00      $300.00
         seed money                   $125.00      $125.00
    Out: jackpot                      $275.00      $275.00
         raffle winners' prizes         $0.00        $0.00
         consolation prizes             $0.00        $0.00
         expenses                      $25.00       $25.00
         proceeds                     $125.00      $125.00

    WHEN THE JACKPOT IS WON
    Week        Date  Chance  Exactly  Jackpot  Proceeds from       to
    1     2027-03-05    100%        1  $275.00        $125.00  $125.00

    """)
}

// Once it's under way.

test "the whole report of a season that's under way" with scenarios {
  expect_report(under_way, under_way_report)
}

test "only the final night is left" with scenarios {
  game = Game {
    ..thirteen_cards,
    jackpot_cards: 2,
    blanks: 2,
    consolation: [
      Pile { cards: 1, prize: 60_00 },
      Pile { cards: 2, prize: 25_00 },
      Pile { cards: 1, prize: 60_00 },
    ],
    final_week: 4,
  }

  source = json_for(game, 100_00, [
    `{ "takings": 199.99, "prize": 60 }`,
    `{ "called_off": true, "expenses": 15 }`,
    `{ "takings": 200, "prize": 60, "expenses": 0, "called_off": false }`,
  ])
  expect_report(source, """
    THE SEASON
    A deck of 8, with 2 jackpot cards and 4 consolation cards.
    The first draw is on 2027-03-05.
    On 2027-03-26 (week 4), drawing continues until someone wins.

    THE SEASON SO FAR
    Week        Date  Takings  Expected  Card paid  Jackpot  Proceeds
    1     2027-03-05  $199.99   $200.00     $60.00  $199.99   -$14.99
    2     2027-03-12    $0.00     $0.00    no draw  $199.99   -$29.99
    3     2027-03-19  $200.00   $200.00     $60.00  $299.99     $5.01

    Takings so far are $399.99, against $400.00 expected.
    The deck now has 6 cards, and $50.00 of consolation prizes.
    The next draw is on 2027-03-26 (week 4).

    PROCEEDS, WITH AN OPENING JACKPOT OF $100.00
                            Proceeds  Less the seed
    Lowest possible           $40.01        -$59.99
    9 seasons in 10 reach     $40.01        -$59.99
    Half of seasons reach     $90.01         -$9.99
    1 season in 10 reaches    $90.01         -$9.99
    Highest possible          $90.01         -$9.99
    Average                   $73.34        -$26.66

    The chance of an overall loss is 100% (exactly 1).
    That is OVER your limit of 10%.

    WHERE THE MONEY GOES
                                 Worst course  Best course
    Ends in week                            4            4
    In:  takings                      $599.99      $599.99
         seed money                   $100.00      $100.00
    Out: jackpot                      $399.99      $399.99
         raffle winners' prizes         $0.00        $0.00
         consolation prizes           $170.00      $120.00
         expenses                      $89.99       $89.99
         proceeds                      $40.01       $90.01

    WHEN THE JACKPOT IS WON
    Week        Date  Chance  Exactly  Jackpot  Proceeds from      to
    4     2027-03-26    100%        1  $399.99         $40.01  $90.01

    """)
}

test "only the jackpot card is left" with scenarios {
  game = Game { ..thirteen_cards, blanks: 1, consolation: [Pile { cards: 1, prize: 500_00 }] }
  source =
    json_for(game, 100_00, [`{ "takings": 400, "prize": 0 }`, `{ "takings": 0, "prize": 500 }`])
  expect_report(source, """
    THE SEASON
    A deck of 3, with 1 jackpot card and 1 consolation card.
    The first draw is on 2027-03-05.
    On 2027-04-09 (week 6), drawing continues until someone wins.

    THE SEASON SO FAR
    Week        Date  Takings  Expected  Card paid  Jackpot  Proceeds
    1     2027-03-05  $400.00   $200.00      $0.00  $300.00   $140.00
    2     2027-03-12    $0.00   $400.00    $500.00  $300.00  -$370.00

    Takings so far are $400.00, against $600.00 expected.
    The deck now has 1 card, and $0.00 of consolation prizes.
    The next draw is on 2027-03-19 (week 3).

    PROCEEDS, WITH AN OPENING JACKPOT OF $100.00
                            Proceeds  Less the seed
    Lowest possible         -$190.00       -$290.00
    9 seasons in 10 reach   -$190.00       -$290.00
    Half of seasons reach   -$190.00       -$290.00
    1 season in 10 reaches  -$190.00       -$290.00
    Highest possible        -$190.00       -$290.00
    Average                 -$190.00       -$290.00

    The chance of an overall loss is 100% (exactly 1).
    That is OVER your limit of 10%.

    WHERE THE MONEY GOES
                                 Worst course  Best course
    Ends in week                            3            3
    In:  takings                      $800.00      $800.00
         seed money                   $100.00      $100.00
    Out: jackpot                      $500.00      $500.00
         raffle winners' prizes         $0.00        $0.00
         consolation prizes           $500.00      $500.00
         expenses                      $90.00       $90.00
         proceeds                    -$190.00     -$190.00

    WHEN THE JACKPOT IS WON
    Week        Date  Chance  Exactly  Jackpot  Proceeds from        to
    3     2027-03-19    100%        1  $500.00       -$190.00  -$190.00

    """)
}
