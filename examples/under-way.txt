THE SEASON
A deck of 54, with 1 jackpot card and 9 consolation cards.
The first draw is on 2027-02-05.
On 2027-05-21 (week 16), drawing continues until someone wins.

THE SEASON SO FAR
Week        Date  Takings  Expected  Card paid    Jackpot  Proceeds
1     2027-02-05  $712.00   $600.00      $0.00    $784.80   -$71.80
2     2027-02-12  $655.55   $600.00    $250.00  $1,047.02   -$95.40
3     2027-02-19    $0.00     $0.00    no draw  $1,047.02   -$95.40

Takings so far are $1,367.55, against $1,200.00 expected.
The deck now has 52 cards, and $750.00 of consolation prizes.
The next draw is on 2027-02-26 (week 4).

PROCEEDS, WITH AN OPENING JACKPOT OF $500.00
                          Proceeds  Less the seed
Lowest possible            $272.10       -$227.90
9 seasons in 10 reach    $2,342.10      $1,842.10
Half of seasons reach    $9,402.10      $8,902.10
1 season in 10 reaches   $9,802.10      $9,302.10
Highest possible        $10,002.10      $9,502.10
Average                  $8,103.93      $7,603.93

The chance of an overall loss is 1.96% (exactly 1/51).
That is within your limit of 5%.

WHERE THE MONEY GOES
                             Worst course  Best course
Ends in week                            4           16
In:  takings                    $2,267.55   $24,267.55
     seed money                   $500.00      $500.00
Out: jackpot                    $1,407.02   $10,207.02
     raffle winners' prizes       $226.75    $2,426.75
     consolation prizes           $250.00      $250.00
     expenses                     $611.68    $1,881.68
     proceeds                     $272.10   $10,002.10

WHEN THE JACKPOT IS WON
Week        Date  Chance  Exactly     Jackpot  Proceeds from          to
4     2027-02-26   1.92%     1/52   $1,407.02        $272.10     $272.10
5     2027-03-05   1.92%     1/52   $1,767.02        $389.60     $639.60
6     2027-03-12   1.92%     1/52   $2,127.02        $657.10   $1,007.10
7     2027-03-19   1.92%     1/52   $2,487.02        $924.60   $1,374.60
8     2027-03-26   1.92%     1/52   $2,847.02      $1,192.10   $1,742.10
9     2027-04-02   1.92%     1/52   $3,487.02      $1,842.10   $2,442.10
10    2027-04-09   1.92%     1/52   $4,127.02      $2,492.10   $3,142.10
11    2027-04-16   1.92%     1/52   $4,767.02      $3,142.10   $3,842.10
12    2027-04-23   1.92%     1/52   $5,407.02      $3,792.10   $4,542.10
13    2027-04-30   1.92%     1/52   $6,607.02      $5,157.10   $5,907.10
14    2027-05-07   1.92%     1/52   $7,807.02      $6,522.10   $7,272.10
15    2027-05-14   1.92%     1/52   $9,007.02      $7,887.10   $8,637.10
16    2027-05-21  76.92%    10/13  $10,207.02      $9,252.10  $10,002.10
