import ./calendar { whole_diary }

test "the centuries add up to the whole diary" (seed: Seed, good: Good) {
  diary = Diary(seed)
  centuries = whole_diary.parts().map(century => diary.tally(century, good))
  total = Tally { gained: centuries.sum(it => it.gained), lost: centuries.sum(it => it.lost) }
  expect diary.tally(whole_diary, good) == total
}

// This lives through a year as the giant did, one event after another, and keeps its own count.
test "a year that's played forward agrees with what the diary says of it" {
  diary = Diary(each(1, 2, 999_999))
  points = diary.turning_points(whole_diary)
  year = Span.around(each(0, points[points.size / 2].moment, moment_count - 1), :year)
  var store = Good.all.map(good => Int(diary.account(good, year.start()).in_store()))
  var tallies = Good.all.map(_ => Tally { gained: 0, lost: 0 })
  var lore = diary.lore(year.start())
  var turns = List<TurningPoint>()
  for moment in year.start()..year.end() {
    happened = diary.event(moment)
    expect happened.suits(lore)
    for i, good in Good.all {
      expect happened.lost(good) <= store[i]
      store[i] += happened.gained(good) - happened.lost(good)
      tallies[i].gained += happened.gained(good)
      tallies[i].lost += happened.lost(good)
    }

    if happened is :turn(turn) {
      lore = lore.after(turn)
      turns.push(TurningPoint { moment, turn })
    }
  }

  expect tallies == Good.all.map(good => diary.tally(year, good))
  expect lore == diary.lore(year.end())
  expect turns == diary.turning_points(year)
}

test "a turning point is in one part of each span that has it" (seed: Seed) {
  diary = Diary(seed)
  points = diary.turning_points(whole_diary)
  for level in Level.all.filter(it => it != :moment) {
    span = Span.around(points[seed % points.size].moment, level)
    expect span.parts().flat_map(part => diary.turning_points(part)) == diary.turning_points(span)
  }
}
