import ../helpers { every_move, moves_on }

test "he picks up a thing once, and only when every move of its proof is bookmarked" {
  diary = Diary(3)
  var pickups = Pickups {}
  some_moves = moves_on(3, ["9.1.5.5.7", "7.10.9.12.13", "8.5.8.9.17"])
  expect pickups.walk(diary, [], :wild(:mere)) == []
  expect pickups.walk(diary, some_moves, :wild(:wood)) == []
  expect pickups.walk(diary, some_moves, :wild(:mere)) == [:spoon]
  expect pickups.walk(diary, some_moves + moves_on(3, ["5.9.9.12.28"]), :wild(:mere)) == [:pipe]
  expect pickups.walk(diary, every_move(3), :wild(:mere)) == []
  expect pickups.taken == [:spoon, :pipe]
}

test "he takes nothing from a neighbor or from home, and leaves what has the kettle in it" {
  // The bathtub is in a wild place in the last two, and has the kettle in it in the last.
  (seed, taken) = each(
    (1, [Possession.nightcap][..]),
    (11, [Possession.spoon, :bathtub][..]),
    (34, [Possession.spoon, :pipe][..]),
  )
  diary = Diary(seed)
  var pickups = Pickups {}
  for site in sites.all { _ = pickups.walk(diary, every_move(seed), site) }
  expect pickups.taken == taken
}

test "a saved pickup that couldn't have been made counts as none" {
  damaged = Pickups { taken: Possession.all }
  expect Possession.all.filter(it => damaged.has(Diary(34), it)) == [:spoon, :pipe]
}
