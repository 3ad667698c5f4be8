THE SEASON
A deck of 54, with 1 jackpot card and 9 consolation cards.
The first draw is on 2027-02-05.
On 2027-05-21 (week 16), drawing continues until someone wins.

LARGEST AFFORDABLE OPENING JACKPOT: $325.00
Your limit on the chance of an overall loss is 5%.
With this jackpot, the chance is 4.29% (exactly 54277/1265004).
At worst you lose $500.00, if the season ends in week 3.
Every smaller opening jackpot is within the limit too.

PROCEEDS, WITH AN OPENING JACKPOT OF $500.00
                          Proceeds  Less the seed
Lowest possible           -$175.00       -$675.00
9 seasons in 10 reach    $1,327.50        $827.50
Half of seasons reach   $11,282.50     $10,782.50
1 season in 10 reaches  $11,832.50     $11,332.50
Highest possible        $12,132.50     $11,632.50
Average                  $9,215.79      $8,715.79

The chance of an overall loss is 5.78% (exactly 456589/7906275).
That is OVER your limit of 5%.

WHERE THE MONEY GOES
                             Worst course  Best course
Ends in week                            3           16
In:  takings                    $1,800.00   $28,300.00
     seed money                   $500.00      $500.00
Out: jackpot                    $1,220.00   $11,820.00
     raffle winners' prizes       $180.00    $2,830.00
     consolation prizes           $500.00        $0.00
     expenses                     $575.00    $2,017.50
     proceeds                    -$175.00   $12,132.50

WHEN THE JACKPOT IS WON
Week        Date  Chance  Exactly     Jackpot  Proceeds from          to
1     2027-02-05   1.85%     1/54     $740.00       -$125.00    -$125.00
2     2027-02-12   1.85%     1/54     $980.00       -$150.00     $100.00
3     2027-02-19   1.85%     1/54   $1,220.00       -$175.00     $325.00
4     2027-02-26   1.85%     1/54   $1,580.00         $92.50     $692.50
5     2027-03-05   1.85%     1/54   $1,940.00        $360.00   $1,060.00
6     2027-03-12   1.85%     1/54   $2,300.00        $627.50   $1,427.50
7     2027-03-19   1.85%     1/54   $2,660.00        $945.00   $1,795.00
8     2027-03-26   1.85%     1/54   $3,300.00      $1,595.00   $2,495.00
9     2027-04-02   1.85%     1/54   $3,940.00      $2,245.00   $3,195.00
10    2027-04-09   1.85%     1/54   $4,580.00      $2,895.00   $3,895.00
11    2027-04-16   1.85%     1/54   $5,220.00      $3,595.00   $4,595.00
12    2027-04-23   1.85%     1/54   $6,420.00      $4,960.00   $5,960.00
13    2027-04-30   1.85%     1/54   $7,620.00      $6,325.00   $7,325.00
14    2027-05-07   1.85%     1/54   $8,820.00      $7,690.00   $8,690.00
15    2027-05-14   1.85%     1/54  $10,020.00      $9,055.00  $10,055.00
16    2027-05-21  72.22%    13/18  $11,820.00     $11,132.50  $12,132.50
