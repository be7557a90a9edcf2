import ../diary/lore { Whereabouts }
import ../diary/dice { Seed }

fn step_in(year: Int) -> Step {
  Step { moment: year * 2520 + 9, move: Move { possession: :pipe, from: :home, to: :lost(:wood) } }
}

const four_steps = [step_in(120), step_in(250), step_in(333), step_in(780)]

test "a trail with no bookmarks is one gap, which starts in a century" {
  expect links(four_steps, []) == [:gap(4, Span { level: :century, index: 1 })]
}

test "a bookmark gives the year of the next step" {
  expect links(four_steps, [step_in(250).moment, 77]) == [
    :gap(1, Span { level: :century, index: 1 }),
    :found(step_in(250)),
    :gap(2, Span { level: :year, index: 333 }),
  ]
}

test "each trail leads from home, hand to hand, to where the thing is now" (
  seed: Seed,
  thing: Possession,
) {
  diary = Diary(seed)
  var whereabouts = Whereabouts.home
  for step in all_steps(diary).filter(it => it.move.possession == thing) {
    expect step.move.from == whereabouts and diary.event(step.moment) == :turn(:move(step.move))
    whereabouts = step.move.to
  }

  expect whereabouts == diary.lore(whole_diary.end()).whereabouts(thing)
}
