import ../diary/dice { Seed }
import ../helpers { moment_at }
import ../prose/dates

fn demand_in(seed: Seed, thing: Possession) -> Demand {
  demand_for(Diary(seed), thing) else panic("no neighbor has that")
}

test "a demand is for the keeper's good, in the decade of the thing's last move" {
  (seed, thing, good, decade, haul, price) = each(
    (1, Possession.pipe, Good.sheep, "Years 871–880", "9.8.10.6.25.2", 6),
    // Sprout and Haytime tie.
    (1, :fiddle, :turnip, "Years 721–730", "8.3.4.2.5.1", 6),
    // This haul is a trade.
    (1, :bathtub, :boulder, "Years 881–890", "9.9.9.5.25.4", 6),
    (2, :fiddle, :cheese, "Years 761–770", "8.7.9.8.14.5", 4),
    // The 7th and the 14th tie.
    (2, :nightcap, :cheese, "Years 881–890", "9.9.8.8.7.4", 8),
  )
  demand = demand_in(seed, thing)
  expect demand.good() == good and dates.short(demand.decade) == decade
  expect demand.best_haul(Diary(seed)) == moment_at(haul) and demand.price(Diary(seed)) == price
}

test "nothing is demanded for a thing that's at home, in the wild or inside another" {
  expect demand_for(Diary(1), each(Possession.spoon, :nightcap, :boot, :kettle)) is none
}

test "each neighbor has a good that they want" {
  decade = Span { level: :decade, index: 0 }
  expect Neighbor.all.map(keeper => "{keeper.name} {Demand { keeper, decade }.good().name}") == [
    "ogg turnip", "witch turnip", "ferryman ale", "troll boulder", "abbess cheese", "dragon sheep",
  ]
}

test "only a gain of the good, in the decade, can be offered" {
  offers = ["9.8.10.6.25.2", "9.8.10.6.25.3", "9.9.1.1.3.6"].map(moment_at)
  expect offers.map(it => demand_in(1, :pipe).admits(Diary(1), it)) == [true, false, false]
}

test "a wrong offer is faulted for its year, or else its month, or else its day" {
  offers = ["9.8.1.1.2.4", "9.8.10.1.1.2", "9.8.10.6.27.2", "9.8.10.6.25.2"].map(moment_at)
  expect offers.map(it => demand_in(1, :pipe).fault_in(Diary(1), it)?.name else "nothing")
    == ["year", "month", "day", "nothing"]
}

test "the best haul is what a reader gets by adding up the moments themselves" {
  seed = each(3, 77, 65_536, 999_999)
  diary = Diary(seed)
  for keeper in Neighbor.all {
    demand = Demand {
      keeper,
      decade: Span { level: :decade, index: (seed + 17 * Int(keeper)) % 90 },
    }

    first = demand.decade.start()
    gains = List.filled_by(25_200, i => Int(diary.event(first + i).gained(demand.good())))
    var best = 0
    for (length, count) in [(2520, 10), (210, 12), (7, 30), (1, 7)] {
      starts = List.filled_by(count, i => best + i * length)
      for start in starts {
        if gains[start..start + length].sum() > gains[best..best + length].sum() { best = start }
      }
    }

    expect demand.best_haul(diary) == first + best and demand.price(diary) == gains[best]
  }
}
