// What the giant calls each stretch of time.
import ../diary/calendar { Level, Span }

const centuries: List<Text> = [
  "First", "Second", "Third", "Fourth", "Fifth", "Sixth", "Seventh", "Eighth", "Ninth",
]

// The year begins in spring.
const months: List<Text> = [
  "Thaw", "Sprout", "Blossom", "Haytime", "Swelter", "Harvest",
  "Windfall", "Mist", "Bonfire", "Frost", "Longnight", "Slush",
]

const hours: List<Text> = ["Dawn", "Breakfast", "Elevenses", "Noon", "Teatime", "Dusk", "Bedtime"]

// The heading that goes beside the span's passage.
pub fn short(span: Span) -> Text {
  match span.level {
    :whole => "All 900 years"
    :century => "{centuries[span.index]} century"
    :decade => "Years {span.index * 10 + 1}–{span.index * 10 + 10}"
    :year => "Year {span.index + 1}"
    :month => months[span.position()]
    :day => "The {ordinal(span.position() + 1)}"
    :moment => hours[span.position()]
  }
}

// A name that no other span has.
pub fn full(span: Span) -> Text {
  match span.level {
    :month => "{short(span)}, {full_around(span, :year)}"
    :day => "{span.position() + 1} {full_around(span, :month)}"
    :moment => "{short(span)}, {full_around(span, :day)}"
    else => short(span)
  }
}

// The full name, for the middle of a sentence.
pub fn in_words(span: Span) -> Text {
  match span.level {
    :century => "the {short(span).lower_ascii()}"
    :whole | :decade | :year => short(span).lower_ascii()
    else => full(span)
  }
}

pub fn at_end_of(span: Span) -> Text {
  match span.level {
    :whole => "on the last page"
    :month | :day => "after this {span.level.name}"
    else => "after {in_words(span)}"
  }
}

fn full_around(span: Span, level: Level) -> Text { full(Span.around(span.start(), level)) }

fn ordinal(day: Int) -> Text {
  match day {
    1 | 21 => "{day}st"
    2 | 22 => "{day}nd"
    3 | 23 => "{day}rd"
    else => "{day}th"
  }
}
