// Counts the hands of losing cards by their size and what they pay.
//
// Most of a deck is usually one *common* card, such as a blank. Tallying those would store the
// other prizes' totals again for each of them. So only the other cards are tallied, and a hand is
// counted as some of those together with any choice of common cards that makes up its size.
part of shuffles

type Hands {
  prizes: List<Amount>,
  common_prize: Amount,
  common: List<Nat>,    // The ways to choose each number of common cards.
  others: List<Tally>,  // The hands of each size that have no common card.
}
  claim @common.size == @prizes.count(prize => prize == @common_prize) + 1
  claim every k in 0..@common.size { @common[k].value() == choose(@common.size - 1, k) }
  claim @others.size == @prizes.filter(prize => prize != @common_prize).size + 1
  claim counts_hands(@others, @prizes.filter(prize => prize != @common_prize))

fn Hands.new(take prizes: List<Amount>) -> Hands {
  claim result.prizes == old prizes

  common_prize = commonest(prizes)
  Hands {
    common_prize,
    common: binomials(prizes.count(prize => prize == common_prize)),
    others: tally_hands(prizes.filter(prize => prize != common_prize)),
    prizes,
  }
}

// How many hands of this size pay more than `amount`.
fn Hands.count_over(self, size: Size, amount: Money) -> Nat {
  require size <= @prizes.size
  claim result.value() == hands_over(@prizes, size, amount)

  proof @covers(size, amount)
  var count = Nat.zero()
  for others in @fewest_others(size)..@most_others(size) + 1 {
    invariant count.value() == @over(size, amount, others)

    common = size - others
    over = @others[others].count_over(amount - @common_prize * common)
    count = count.add(over.mul(@common[common]))
  }

  count
}

// The least and the most that a hand of this size pays.
fn Hands.range(self, size: Size) -> (Money, Money) {
  require size <= @prizes.size
  claim is_range(@prizes, size, result.0, result.1)

  fewest = @fewest_others(size)
  var (least, most) = @range_with(size, fewest)
  proof @first_mix(size, least, most)
  for others in fewest + 1..@most_others(size) + 1 {
    // The range so far is that of the hands with fewer of the other cards.
    invariant 0 <= least <= most and @spans(size, others, least, most)

    (low, high) = @range_with(size, others)
    proof @next_mix(size, others, least, most, low, high)
    least = min(least, low)
    most = max(most, high)
  }

  proof @last_mix(size, least, most)
  (least, most)
}

// The same, for the hands that hold just this many of the other cards.
fn Hands.range_with(self, size: Size, others: Size) -> (Money, Money) {
  require @fewest_others(size) <= others <= @most_others(size)
  claim 0 <= result.0 <= result.1 and @is_range_with(size, others, result.0, result.1)

  proof all_hands_over(@rest(), others, -cent)
  (least, most) = @others[others].range() else panic("there's a hand of every size that's tallied")
  paid = @common_prize * (size - others)
  (least + paid, most + paid)
}

fn Hands.fewest_others(self, size: Size) -> Int { max(size - (@common.size - 1), 0) }

fn Hands.most_others(self, size: Size) -> Int { min(size, @others.size - 1) }

// The counts are right whichever prize this picks. It only decides how much work they take.
fn commonest(prizes: [Amount]) -> Amount {
  prizes.max_by(prize => prizes.count(each => each == prize)) else 0
}

// Row `n` of Pascal's triangle.
fn binomials(n: Size) -> List<Nat> {
  claim result.size == n + 1 and every k in 0..=n { result[k].value() == choose(n, k) }

  var row: List<Nat> = [Nat.from_u64(1)]
  for k in 0..n {
    invariant row.size == k + 1 and every i in 0..row.size { row[i].value() == choose(n, i) }

    next = quotient(times(row[k], n - k), Nat.from_u64(u64(k + 1)))
    prove next.value() == choose(n, k + 1) by { choose_one_more(n, k) }
    row.push(next)
  }

  row
}

// The hands of each size, built up a card at a time like the rows of Pascal's triangle.
fn tally_hands(prizes: [Amount]) -> List<Tally> {
  claim result.size == prizes.size + 1 and counts_hands(result, prizes)

  var hands: List<Tally> = [Tally.empty_hand()]
  for at, prize in prizes {
    invariant hands.size == at + 1 and counts_hands(hands, prizes[..at])

    hands.push(Tally.no_hands())

    // Going from large hands to small ones, the new card never joins a hand that already has it.
    for size in reverse 1..at + 2 {
      invariant every n in size..hands.size { counts_size(hands[n], prizes[..at + 1], n) }

      hands[size] = hands[size].merged(hands[size - 1], prize)
    }
  }

  hands
}

// What the tallies mean, for claims.

// The tally counts just the hands of this size that can be picked from `prizes`.
spec fn counts_size(tally: Tally, prizes: [Amount], size: Int) -> Bool {
  opaque
  every x: AnyAmount { tally.over(x.amount) == hands_over(prizes, size, x.amount) }
}

// Each tally does that for the size that's its index.
spec fn counts_hands(hands: [Tally], prizes: [Amount]) -> Bool {
  every size in 0..hands.size { counts_size(hands[size], prizes, size) }
}
