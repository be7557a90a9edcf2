test "the kettle ends up two containers deep, and away from home" (seed: Seed) {
  ending = Plot(seed).chapters[year_count - 1].closing()
  :inside(inner) = ending.whereabouts(:kettle) else panic("the kettle isn't hidden")
  :inside(outer) = ending.whereabouts(inner) else panic("the {inner.name} isn't hidden")
  expect ending.whereabouts(outer) is :held_by(_) | :lost(_)
}

test "he comes to know everyone, everywhere and every craft" (seed: Seed) {
  ending = Plot(seed).chapters[year_count - 1].closing()
  expect (ending.neighbors.size, ending.places.size, ending.crafts.size) == (6, 6, 4)
}

test "every possession has a trail of five or six steps" (seed: Seed) {
  turns = Plot(seed).chapters.filter_map(chapter => chapter.turn)
  for possession in Possession.all {
    expect 5 <= turns.count(turn => turn is :move(move) and move.possession == possession) <= 6
  }
}
