import ../diary/calendar { Level, whole_diary }
import ../diary/diary { Diary }
import ../diary/lore { Whereabouts }
import ./glossary { true_hints }

// With this many rolls, each way of putting a hint comes up.
fn wordings(span: Span, points: [TurningPoint]) -> List<Text> {
  var dice = Dice(1, :wording, 0, 0), said = List<Text>()
  for _ in 0..40 {
    text = hint(edit dice, span, points) else panic("the turns got no hint")
    if not said.has(text) { said.push(text) }
  }

  said.sorted()
}

fn falsehoods(span: Span, points: [TurningPoint]) -> List<Text> {
  truths = true_hints(span, points)
  wordings(span, points).filter(text => not truths.has(text))
}

fn move_of(possession: Possession, from: Whereabouts, to: Whereabouts) -> Turn {
  :move(Move { possession, from, to })
}

const kinds_of_turn: List<Turn> = [
  :meet(:ogg),
  :discover(:wood),
  :learn(:knitting, :ogg),
  move_of(:spoon, :home, :held_by(:ogg)),
  move_of(:spoon, :held_by(:ogg), :home),
  move_of(:pipe, :home, :lost(:wood)),
  move_of(:kettle, :lost(:wood), :home),
  move_of(:fiddle, :held_by(:ogg), :held_by(:witch)),
  move_of(:trunk, :held_by(:ogg), :lost(:wood)),
  move_of(:boot, :lost(:wood), :held_by(:ogg)),
  move_of(:kettle, :home, :inside(:boot)),
]

test "a hint of one turn tells of the right kind of change, at the right time" {
  span = Span { level: each(Level.century, :decade, :year, :month, :day), index: 5 }
  for turn in kinds_of_turn {
    // Thirds and seasons both begin and end on twelfths.
    for twelfth in 0..12 {
      first = span.start() + (twelfth * span.level.length).ceil_div(12)
      last = span.start() + ((twelfth + 1) * span.level.length).ceil_div(12) - 1
      for moment in [min(first, last), last] {
        expect falsehoods(span, [TurningPoint { moment, turn }]) == []
      }
    }
  }
}

test "a hint of any two or three turns is true of them" {
  span = Span { level: :decade, index: each(0..9) }
  points = kinds_of_turn.map(turn => TurningPoint { moment: span.start(), turn })
  for i, first in points {
    for second in points {
      expect falsehoods(span, [first, second]) == []
      for third in points[i..] { expect falsehoods(span, [first, second, third]) == [] }
    }
  }
}

test "two things that went their own ways aren't said to have changed places" {
  third_century = Span { level: :century, index: 2 }
  expect wordings(third_century, Diary(1).turning_points(third_century)) == [
    "my trunk and my kettle each made a move",
    "my trunk and my kettle went traveling",
    "my trunk and my kettle would not stay put",
  ]
}

test "a kettle that was only tucked away isn't said to have gone traveling" {
  decade = Span { level: :decade, index: 36 }
  expect wordings(decade, Diary(7).turning_points(decade)) == [
    "my spoon and my kettle each made a move",
    "my spoon and my kettle got moved",
    "my spoon and my kettle would not stay put",
  ]
}

test "a fiddle that was lent for a week isn't said to have a new owner" {
  decade = Span { level: :decade, index: 6 }
  expect wordings(decade, Diary(1).turning_points(decade))
    == ["near the end my fiddle changed hands", "near the end my fiddle found a new keeper"]
}

test "a kettle that was only tucked away isn't said to have led a chase" {
  century = Span { level: :century, index: 3 }
  expect wordings(century, Diary(16).turning_points(century))
    == ["my kettle would not stay put, nor would six other things"]
}
