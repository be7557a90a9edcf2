import ../diary/calendar { Level, whole_diary }
import ../diary/cast { Neighbor, Place }
import ../diary/diary { MomentNumber }
import ../diary/dice { Seed }
import ../helpers { span_at }

test "a passage doesn't depend on what was read before it" (
  seed: Seed,
  moments: List<MomentNumber>,
  level: Level,
) {
  spans = moments.map(moment => Span.around(moment, level))
  (first, second) = (Diary(seed), Diary(seed))
  backward = spans.reversed().map(span => write(second, span))
  expect spans.map(span => write(first, span)) == backward.reversed()
}

// The spans round every turn of a diary, and as many others that are spread through it.
fn sample(diary: Diary) -> List<Span> {
  moments = diary.turning_points(whole_diary).map(point => Int(point.moment))
    + List.filled_by(60, i => i * 37_771)
  moments.flat_map(moment => Level.all.map(level => Span.around(moment, level)))
}

test "every passage is tidy, and short enough for its line" {
  diary = Diary(each(1..=8))
  for span in sample(diary) {
    text = write(diary, span).text
    expect text.char_count() <= 160
    expect text[0] is 'A'..='Z' and text.ends_with(".")
    expect not ["[", "]", "|", "  ", ".."].any(slip => text.contains(slip))
    if span.level != :moment { expect not text.contains(". ") }
  }
}

test "a summary hints at a possession if one moved, and at none that didn't" {
  diary = Diary(each(1..=4))
  for span in sample(diary).filter(it => it.level != :moment) {
    passage = write(diary, span)
    hinted = Possession.all.filter(
      it => passage.text.contains(it.name) or passage.text.contains(it.riddle)
    )
    expect hinted.is_empty() == passage.moved.is_empty()
    expect hinted.all(it => passage.moved.has(it))
    if passage.moved.size > 2 {
      others = " {grammar.number(passage.moved.size - 1)} other things"
      expect " {passage.text.lower_ascii()}".contains(others)
    }

    expect hinted.has(:kettle) == passage.moved.has(:kettle)
  }
}

test "no passage names a neighbor or a place that he has yet to know" {
  diary = Diary(each(1..=4))
  for span in sample(diary) {
    (lore, text) = (diary.lore(span.end()), write(diary, span).text.lower_ascii())
    expect Neighbor.all.all(
      it => lore.neighbors.has(it) or not text.contains(it.title.lower_ascii())
    )
    expect Place.all.all(it => lore.places.has(it) or not text.contains(it.title.lower_ascii()))
  }
}

test "whoever and wherever a day's summary names is in one of its moments" {
  diary = Diary(5)
  names =
    Neighbor.all.map(it => it.title.lower_ascii()) + Place.all.map(it => it.title.lower_ascii())
  for index in 250_000..250_200 {
    day = Span { level: :day, index }
    summary = write(diary, day).text.lower_ascii()
    details = day.parts().map(part => write(diary, part).text).join(" ").lower_ascii()
    expect names.all(name => details.contains(name) or not summary.contains(name))
  }
}

test "the Troll finds the bathtub where it lay" {
  day = span_at("9.9.7.1.26")
  texts = day.parts().map(moment => write(Diary(1), moment).text)
  expect texts.any(text => text.starts_with("The Bridge Troll found my bathtub in Crow Wood,"))
}
