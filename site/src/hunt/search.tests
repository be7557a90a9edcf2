import ../diary/calendar { moment_count }
import ../diary/diary { Diary }
import ../diary/dice { Seed }

test "three bookmarks and the right site find the kettle, and no other site does" (seed: Seed) {
  diary = Diary(seed)
  (today, steps) = (diary.lore(moment_count), trail.all_steps(diary))
  chain = solution(steps)
  expect chain.size == 3
  bookmarks = chain.map(step => step.moment)
  lucky = sites.all.filter(site => look(today, steps, bookmarks, site) == :kettle)
  expect lucky.size == 1 and sites.of(chain[2].move.to) == lucky[0]
}

test "a lucky guess finds only the outermost thing, until both hidings are bookmarked" {
  diary = Diary(1)
  (today, steps) = (diary.lore(moment_count), trail.all_steps(diary))
  moments = solution(steps).map(step => step.moment)
  expect look(today, steps, [], :house(:troll)) == :only([:bathtub])
  expect look(today, steps, moments[1..], :house(:troll)) == :only([:bathtub])
  expect look(today, steps, moments[..2], :house(:troll)) == :kettle
}

test "each bookmark moves the hunt on to the next thing out" {
  steps = trail.all_steps(Diary(1))
  moments = solution(steps).map(step => step.moment)
  expect quarry(steps, moments[1..]) == :kettle
  expect quarry(steps, moments[..1]) == :boot
  expect quarry(steps, moments[..2]) == :bathtub
  expect quarry(steps, moments) is none
}
