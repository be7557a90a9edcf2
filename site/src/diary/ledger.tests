test "the store stays a size that a giant could count" (seed: Seed, good: Good, morning: Morning) {
  expect account_on(seed, good, morning).in_store() < 500
}

test "goods come and go on some days of a year, and by the armful" {
  good = each(Good.all)
  var days_with_gains = 0, days_with_losses = 0
  for day in 100_000..100_360 {
    (before, after) = (account_on(1, good, day), account_on(1, good, day + 1))
    expect 0 <= after.gained - before.gained < 30 and 0 <= after.lost - before.lost < 30
    if after.gained > before.gained { days_with_gains += 1 }
    if after.lost > before.lost { days_with_losses += 1 }
  }

  expect 40 < days_with_gains < 180 and 40 < days_with_losses < 180
}
