// The giant's calendar. His year has twelve months of thirty days, and he writes seven times a day.

pub const moments_a_day = 7
pub const days_a_year = 360
pub const year_count = 900
pub const day_count = year_count * days_a_year
pub const moment_count = day_count * moments_a_day

// An instant between two moments, given as the number of moments that are over.
pub type Time = Int where 0 <= it <= moment_count

// The sizes of passage. `length` is in moments.
pub table Level | plural: Str | length: Int | part_count: Int {
  whole         | "Diaries"   | 2_268_000   | 9
  century       | "Centuries" | 252_000     | 10
  decade        | "Decades"   | 25_200      | 10
  year          | "Years"     | 2520        | 12
  month         | "Months"    | 210         | 30
  day           | "Days"      | 7           | 7
  moment        | "Moments"   | 1           | 0
}

pub fn Level.finer(self) -> Level? {
  match self {
    :whole => :century
    :century => :decade
    :decade => :year
    :year => :month
    :month => :day
    :day => :moment
    :moment => none
  }
}

pub fn Level.coarser(self) -> Level? { Level.all.first_where(level => level.finer() == self) }

// The stretch of time that one passage tells of. `index` counts from the start of the diary, so
// the first month of the second year has the index 12.
pub data Span { level: Level, index: Int }
  where 0 <= index < moment_count and (index + 1) * level.length <= moment_count

pub const whole_diary = Span { level: :whole, index: 0 }

// The span of this size that has the moment in it.
pub fn Span.around(moment: Time, level: Level) -> Span {
  require moment < moment_count
  claim result.level == level and result.start() <= moment < result.end()

  Span { level, index: moment / level.length }
}

pub fn Span.start(self) -> Time { @index * @level.length }

pub fn Span.end(self) -> Time { (@index + 1) * @level.length }

pub fn Span.contains(self, other: Span) -> Bool {
  @start() <= other.start() and other.end() <= @end()
}

pub fn Span.parent(self) -> Span? { Span.around(@start(), try @level.coarser()) }

// Which of its parent's parts this is, counting from 0.
pub fn Span.position(self) -> Int {
  above = @level.coarser() else return 0
  @index % above.part_count
}

// What the span opens into.
pub fn Span.parts(self) -> List<Span> {
  // The parts fill the span from end to end, with no gap and no overlap.
  claim result.is_empty() == (@level == :moment)
  claim if result.first() is some(first) { first.start() == @start() }
  claim if result.last() is some(last) { last.end() == @end() }
  claim every i in 1..result.size { result[i - 1].end() == result[i].start() }

  level = @level.finer() else return []
  List.filled_by(@level.part_count, i => Span { level, index: @index * @level.part_count + i })
}

// Names the span for a link. "4.5" is the fifth decade of the fourth century.
pub fn Span.reference(self) -> Text {
  parent = @parent() else return ""
  number = @position() + 1
  if parent == whole_diary { "{number}" } else { "{parent.reference()}.{number}" }
}

pub fn Span.from_reference(reference: Str) -> Span? {
  var span = whole_diary
  if reference.is_empty() { return span }
  for piece in reference.split('.') {
    number = try piece.parse_digits(10)
    span = try span.parts().get(number - 1)
  }

  span
}
