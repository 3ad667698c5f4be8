// Counts hands of cards by the total of their prizes. Hands with the same total share an entry, so
// a real deck's 2^53 hands take a few thousand entries.
import big { Nat }
import ./money { Amount, Money, cent }

// `hands` have this total or more. Counting them that way makes a lookup one binary search.
data Step { total: Money, hands: Nat }

// There's a step for each total that some hand has.
pub type Tally { steps: List<Step> }
  claim is_rising(@steps)
  claim every at in 0..@steps.size { has_hands(@steps, at) }
  claim every step in @steps { step.total >= 0 }

spec fn is_rising(steps: [Step]) -> Bool {
  every j in 0..steps.size {
    every i in 0..j { steps[i].total < steps[j].total }
  }
}

// Some hand has just this step's total.
spec fn has_hands(steps: [Step], at: Int) -> Bool {
  hands_from(steps, at) > hands_from(steps, at + 1)
}

spec fn hands_from(steps: [Step], at: Int) -> Int {
  if 0 <= at < steps.size { steps[at].hands.value() } else { 0 }
}

spec fn hands_in(steps: [Step], amount: Money) -> Int {
  hands_from(steps, steps.find_where(step => step.total > amount) else steps.size)
}

// The steps before `at` are just those that pay no more than `amount`.
spec fn splits_at(steps: [Step], at: Int, amount: Money) -> Bool {
  0 <= at <= steps.size and every i in 0..steps.size { (i < at) == (steps[i].total <= amount) }
}

// For claims about every amount. `every x: Money` would stop at 64 bits, and so say nothing of the
// lowest Money less a prize.
pub spec data AnyAmount { amount: Money }

// How many hands pay more than `amount`.
pub spec fn Tally.over(self, amount: Money) -> Int { hands_in(@steps, amount) }

pub fn Tally.no_hands() -> Tally {
  claim every x: AnyAmount { result.over(x.amount) == 0 }

  Tally { steps: [] }
}

pub fn Tally.empty_hand() -> Tally {
  claim every x: AnyAmount {
    result.over(x.amount) == if x.amount < 0 { 1 } else { 0 }
  }

  Tally { steps: [Step { total: 0, hands: Nat.from_u64(1) }] }
}

// How many different totals there are, which is what a tally's memory and time grow with.
pub fn Tally.size(self) -> Size { @steps.size }

pub fn Tally.count_over(self, amount: Money) -> Nat {
  claim result.value() == @over(amount)

  @count_from(@steps.partition_point(step => step.total <= amount))
}

fn Tally.count_from(self, at: Int) -> Nat {
  claim result.value() == hands_from(@steps, at)

  if @steps.get(at) is some(step) { step.hands } else { Nat.zero() }
}

// The least and the most that a hand pays, if there are any hands.
pub fn Tally.range(self) -> (Money, Money)? {
  claim (result is none) == (@over(-cent) == 0)
  claim if result is some((least, most)) {
    0 <= least <= most
      and @over(least - cent) == @over(-cent)
      and @over(least) < @over(-cent)
      and @over(most) == 0
      and @over(most - cent) > 0
  }

  ((try @steps.first()).total, (try @steps.last()).total)
}

// These hands, together with each of `others` with one more card in it, which pays `prize`.
pub fn Tally.merged(self, others: Tally, prize: Amount) -> Tally {
  claim every x: AnyAmount {
    result.over(x.amount) == @over(x.amount) + others.over(x.amount - prize)
  }

  var steps = List<Step>(), ours = 0, theirs = 0
  loop {
    invariant is_rising(steps)
    invariant if steps.last() is some(last) {
      splits_at(@steps, ours, last.total)
        and splits_at(others.steps, theirs, last.total - prize)
        and last.hands.value() > hands_from(@steps, ours) + hands_from(others.steps, theirs)
    } else {
      ours == 0 and theirs == 0
    }

    invariant every x: AnyAmount {
      if steps.last() is some(last) and x.amount < last.total {
        hands_in(steps, x.amount) == @over(x.amount) + others.over(x.amount - prize)
      }
    }

    our_total = @steps.get(ours)?.total
    their_total = others.steps.get(theirs).map(step => step.total + prize)
    total = lesser(our_total, their_total) else break
    steps.push(Step { total, hands: @count_from(ours).add(others.count_from(theirs)) })
    if our_total == total { ours += 1 }
    if their_total == total { theirs += 1 }
  }

  Tally { steps }
}

fn lesser(a: Money?, b: Money?) -> Money? {
  if a is some(x) and b is some(y) { min(x, y) } else { a else b }
}

test "a tally agrees with a plain list of totals" (totals: List<u8>, amount: u8) {
  var tally = Tally.no_hands()
  for total in totals { tally = tally.merged(Tally.empty_hand(), Money(total)) }
  expect tally.count_over(Money(amount)) == Nat.from_u64(u64(totals.count(each => each > amount)))
  expect tally.count_over(-cent) == Nat.from_u64(u64(totals.size))
  expect tally.range()?.0 == totals.min().map(total => Money(total))
  expect tally.range()?.1 == totals.max().map(total => Money(total))
  expect tally.size() == Set.of(totals).size
}
