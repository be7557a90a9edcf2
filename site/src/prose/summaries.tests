import ../diary/calendar { Level, whole_diary }
import ../diary/diary { MomentNumber }
import ../diary/dice { Seed }
import ../helpers { span_at }
import ./glossary {
  true_dealings, true_hints, true_of_no_turns, true_recollections, true_shapes, true_weather,
}
import ./passage

// Takes the span's summary apart as the reader gets it, expecting it to be true of the goods.
// Returns its shape's place in the glossary, and its news.
fn read_summary(diary: Diary, span: Span) -> (Int, Text) {
  var text = passage.write(diary, span).text
  if not text.starts_with("I ") { text = "{text[..1].lower_ascii()}{text[1..]}" }

  var truths = Good.all.flat_map(good => true_dealings(good, diary.tally(span, good)))
  if truths.is_empty() { truths = ["neither gained nor lost a crumb"] }
  for truth in truths { text = text.replace("I {truth}", "GOODS") }
  period = if span.level == :whole { "life" } else { span.level.name }
  mood = text.cut_text(" {period}").0.cut_last(' ').1 else panic("the summary has no mood")
  frame = text.replace("{mood} {period}", "TIME")

  var readings = List<(Int, Text)>()
  for shape, spellings in true_shapes {
    for spelling in spellings {
      (opening, some(closing)) = spelling.cut_text("NEWS") else panic("the shape has no news")
      rest = frame.strip_prefix(opening) else continue
      readings.push((shape, rest.strip_suffix(closing) else continue))
    }
  }

  expect readings.size == 1
  readings[0]
}

// Expects both of the summary's clauses to be true.
fn expect_the_truth(diary: Diary, span: Span) {
  (_, news) = read_summary(diary, span)
  points = diary.turning_points(span)
  if points.is_empty() {
    expect true_of_no_turns.has(news) or happened_in(diary, span, news)
  } else {
    expect true_hints(span, points).has(news)
  }
}

fn happened_in(diary: Diary, span: Span, recalled: Str) -> Bool {
  for moment in span.start()..span.end() {
    if true_recollections(diary.event(moment)).has(recalled) { return true }
  }

  false
}

const summed_up: List<Level> = [:century, :decade, :year, :month, :day]

test "each summary on the way down to a turn is true" (seed: Seed) {
  diary = Diary(seed)
  for point in diary.turning_points(whole_diary) {
    for level in summed_up { expect_the_truth(diary, Span.around(point.moment, level)) }
  }
}

test "the first four diaries' summaries are true of their figures, turns and times" {
  diary = Diary(each(1..=4))
  expect_the_truth(diary, whole_diary)
  turn_moments = diary.turning_points(whole_diary).map(point => Int(point.moment))
  for moment in turn_moments + List.filled_by(60, i => i * 37_771) {
    for level in summed_up { expect_the_truth(diary, Span.around(moment, level)) }
  }

  // A true hint of a lone turn gives its time, so each year has its season and each month its
  // third.
  expect turn_moments.all(moment => diary.turning_points(Span.around(moment, :year)).size == 1)
}

test "a quiet summary only recalls what happened in it" {
  diary = Diary(each(1, 2, 999_999))
  for moment in 0..whole_diary.end() by 7561 {
    for level in summed_up { expect_the_truth(diary, Span.around(moment, level)) }
  }
}

test "an event is recalled as the kind of thing that it was" (event: Event) {
  if event is :turn(_) { return }
  var dice = Dice(1, :wording, 0, 0)
  for _ in 0..20 {
    expect true_recollections(event).has(say(edit dice, [recollection(event)]))
  }
}

test "a month or a day has its own season's weather" {
  diary = Diary(1)
  for index in 0..1200 {
    month = Span { level: :month, index }
    for span in [month, month.parts()[index % 30]] {
      (opening, _) = passage.write(diary, span).text.cut_text(" {span.level.name}")
      expect true_weather(month).any(word => opening.ends_with(" {word}"))
    }
  }
}

fn shapes_under(diary: Diary, summary: Span) -> List<Int> {
  summary.parts().map(part => read_summary(diary, part).0)
}

test "no two summaries running have the same shape" (seed: Seed, moment: MomentNumber) {
  diary = Diary(seed)
  for level in [Level.whole, :century, :decade, :year, :month] {
    found = shapes_under(diary, Span.around(moment, level))
    for i in 1..found.size { expect found[i] != found[i - 1] }
  }
}

test "every level has summaries of all nine shapes" {
  diaries = List.filled_by(12, i => Diary(i + 1))
  for level in summed_up {
    spans = List.filled_by(9, index => Span { level, index })
    found = diaries.flat_map(diary => spans.map(span => read_summary(diary, span).0))
    expect Set.of(found).size == 9
  }
}

test "the month in which the kettle was hidden has varied days, and keeps its hint" {
  diary = Diary(1)
  month = span_at("5.6.6.10")
  found = shapes_under(diary, month)
  for i in 1..30 { expect found[i] != found[i - 1] }
  expect passage.write(diary, month.parts()[27]).text.contains("something with a spout")
}
