import ../hunt/demand { demand_for }

test "he tells of paying with the very last of a good, or with none" {
  (seed, thing, telling, cost) = each(
    (1428, Possession.trunk, "took my last turnip, and my trunk is home", "for one turnip."),
    (
      2932,
      :bathtub,
      "I had no ale left, so he took nothing, and my bathtub is home",
      "for nothing.",
    ),
  )
  diary = Diary(seed)
  asked = demand_for(diary, thing) else panic("no neighbor has that")
  expect tell(diary, Possession.all, Dealing { thing, outcome: :paid_for(asked) }).contains(telling)
  expect recap(diary, Possession.all, thing)?.ends_with(cost) == true
}
