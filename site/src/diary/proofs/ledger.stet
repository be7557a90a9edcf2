// Why no decade goes by without a gain of each good.
part of ledger

pub proof fn every_decade_gains(seed: Seed, good: Good, first: Morning, second: Morning) {
  require second - first >= 3600
  claim account_on(seed, good, first).gained < account_on(seed, good, second).gained

  gains_within(seed, good, lifetime(seed, good), first, second)
}

// Each halving leaves at least a third of the gains, so eight of them still leave some.
spec fn is_fruitful(stretch: Stretch) -> Bool {
  gain = stretch.closing.gained - stretch.opening.gained
  match stretch.end - stretch.start {
    324_000 => gain >= 65_610
    162_000 => gain >= 21_870
    81_000 => gain >= 7290
    40_500 => gain >= 2430
    20_250 => gain >= 810
    10_125 => gain >= 270
    5062..=5063 => gain >= 90
    2531..=2532 => gain >= 30
    1265..=1266 => gain >= 10
    else => false
  }
}

// The days are enough to cover a whole stretch of the shortest fruitful kind.
proof fn gains_within(seed: Seed, good: Good, stretch: Stretch, first: Morning, second: Morning) {
  require is_fruitful(stretch) and stretch.start <= first < second <= stretch.end
  require second - first
    >= if first == stretch.start or second == stretch.end { 1266 } else { 2532 }
  claim narrow(seed, good, stretch, first).gained < narrow(seed, good, stretch, second).gained
  decreases stretch.end - stretch.start

  if stretch.start < first or second < stretch.end {
    (earlier, later) = halve(seed, good, stretch)

    // Neither half gets less than a third.
    prove is_fruitful(earlier) and is_fruitful(later)
    if second <= later.start {
      gains_within(seed, good, earlier, first, second)
    } else if first >= later.start {
      gains_within(seed, good, later, first, second)
    } else if later.start - first >= 1266 {
      gains_within(seed, good, earlier, first, later.start)
    } else if second - later.start >= 1266 {
      gains_within(seed, good, later, later.start, second)
    }
  }
}
