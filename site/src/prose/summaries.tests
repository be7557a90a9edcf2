import ../diary/calendar { Level, whole_diary }
import ../diary/dice { Seed }
import ./glossary { true_dealings, true_hints, true_of_no_turns, true_recollections, true_weather }
import ./passage

// Reads the span's summary as the reader gets it, and expects both of its clauses to be true.
fn expect_the_truth(diary: Diary, span: Span) {
  text = passage.write(diary, span).text
  (time, some(rest)) = text.cut_text(" I ") else panic("the summary tells of no goods")
  (goods, some(ending)) = rest.cut_text(", and ") else panic("the summary has no news")
  news = ending.strip_suffix(".") else panic("the summary has no full stop")
  expect time.contains(" {span.level.name}")

  truths = Good.all.flat_map(good => true_dealings(good, diary.tally(span, good)))
  if truths.is_empty() {
    expect goods == "neither gained nor lost a crumb"
  } else {
    expect truths.has(goods)
  }

  points = diary.turning_points(span)
  if points.is_empty() {
    expect true_of_no_turns.has(news) or happened_in(diary, span, news)
  } else {
    expect true_hints(span, points).has(news)
  }
}

fn happened_in(diary: Diary, span: Span, recalled: Str) -> Bool {
  for moment in span.start()..span.end() {
    if true_recollections(diary.event(moment)).has(recalled) { return true }
  }

  false
}

const summed_up: List<Level> = [:century, :decade, :year, :month, :day]

test "each summary on the way down to a turn is true" (seed: Seed) {
  diary = Diary(seed)
  for point in diary.turning_points(whole_diary) {
    for level in summed_up { expect_the_truth(diary, Span.around(point.moment, level)) }
  }
}

test "a quiet summary only recalls what happened in it" {
  diary = Diary(each(1, 2, 999_999))
  for moment in 0..whole_diary.end() by 7561 {
    for level in summed_up { expect_the_truth(diary, Span.around(moment, level)) }
  }
}

test "an event is recalled as the kind of thing that it was" (event: Event) {
  if event is :turn(_) { return }
  var dice = Dice(1, :wording, 0, 0)
  for _ in 0..20 {
    expect true_recollections(event).has(say(edit dice, [recollection(event)]))
  }
}

test "a month or a day has its own season's weather" {
  diary = Diary(1)
  for index in 0..1200 {
    month = Span { level: :month, index }
    for span in [month, month.parts()[index % 30]] {
      (opening, _) = passage.write(diary, span).text.cut_text(" {span.level.name}")
      expect true_weather(month).any(word => opening.ends_with(" {word}"))
    }
  }
}
