test "the first rolls of neighboring questions are spread evenly" {
  var counts = [0; 6]
  for index in 0..6000 {
    var dice = Dice(1, :event, 0, index)
    counts[dice.below(6)] += 1
  }

  expect counts.all(count => 900 < count < 1100)
}

test "each thing that the dice are made from changes their rolls" {
  var rolls = Set<Int>()
  var sets = [
    Dice(1, :event, 0, 0),
    Dice(2, :event, 0, 0),
    Dice(1, :plot, 0, 0),
    Dice(1, :event, 1, 0),
    Dice(1, :event, 0, 1),
  ]
  for edit dice in sets { rolls.add(dice.below(1_000_000)) }
  expect rolls.size == sets.size
}
