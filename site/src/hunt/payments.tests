import ../diary/dice { Seed }

test "whichever thing is fetched second gets what's left of eleven cheeses" {
  diary = Diary(2)
  (first, second, amounts) =
    each((Possession.fiddle, Possession.nightcap, [4, 7]), (:nightcap, :fiddle, [8, 3]))
  expect [first, second].map(it => paid(diary, [first, second], it, :cheese)) == amounts
  expect Good.all.map(good => left(diary, [first, second], good)) == [87, 0, 28, 74, 48]
}

test "the store and the payments add up, whatever is said to have been fetched" (
  seed: Seed,
  fetched: List<Possession>,
) {
  diary = Diary(seed)
  for good in Good.all {
    spent = Possession.all.sum(it => paid(diary, fetched, it, good))
    expect left(diary, fetched, good) + spent == diary.account(good, moment_count).in_store()
    expect left(diary, fetched + fetched, good) == left(diary, fetched, good)
  }
}
