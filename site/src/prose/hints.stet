// What a summary lets slip about the turns within it. A hint never says where a possession went.
import ../diary/calendar { Span }
import ../diary/cast { Possession }
import ../diary/diary { TurningPoint }
import ../diary/dice { Dice }
import ../diary/lore { Move, Turn }
import ./grammar { number, say }

// The possessions that these turns move, each once, in the order that they first do.
pub fn moved(points: [TurningPoint]) -> List<Possession> {
  claim every it: Possession {
    result.has(it) == any point in points { point.turn is :move(move) and move.possession == it }
  }

  var possessions = List<Possession>()
  for point in points {
    :move(move) = point.turn else continue
    if not possessions.has(move.possession) { possessions.push(move.possession) }
  }

  possessions
}

// Returns a clause, or none if the span has no turns.
pub fn hint(edit dice: Dice, span: Span, points: [TurningPoint]) -> Text? {
  claim (result is none) == points.is_empty()

  pattern = match points {
    [] => return none
    [point] => "{roughly_when(span, point.moment)} {one_turn(span, point.turn)}"
    else => several_turns(span, points)
  }

  say(edit dice, [pattern])
}

fn several_turns(span: Span, points: [TurningPoint]) -> Text {
  possessions = moved(points)

  // A thing that was only tucked away never left home, so it mustn't be said to have traveled.
  journeys = points.filter(point => point.turn is :move(move) and move.to is not :inside(_))
  all_traveled = moved(journeys).size == possessions.size
  verbs = "would not stay put|{if all_traveled { "went traveling" } else { "got moved" }}"
  match possessions {
    [] => "my world [grew|widened] more than once"
    [only] => "my {only.name} [{verbs}]"
    [first, second] => "my {first.name} and my {second.name} [{verbs}|each made a move]"
    else => many_things(span, possessions, all_traveled)
  }
}

// Most centuries need one of these, so they're taken in turn, and the first page repeats none.
fn many_things(span: Span, possessions: [Possession], all_traveled: Bool) -> Text {
  named = if possessions.has(:kettle) { Possession.kettle } else { possessions[0] }
  (thing, others) = ("my {named.name}", "{number(possessions.size - 1)} other things")
  clauses = [
    "{thing} and {others} {if all_traveled { "took to wandering" } else { "got moved" }}",
    "there was no keeping track of {thing}, or of {others}",
    "{others} {if all_traveled { "went traveling" } else { "got moved" }}, as did {thing}",
    if all_traveled {
      "{thing} led {others} a merry chase"
    } else {
      "{thing} would not stay put, nor would {others}"
    },
    "something became of {thing}, and of {others}",
    "{thing} and {others} would not stay put",
    "{thing} {if all_traveled { "had adventures" } else { "got moved" }}, as did {others}",
    "{others} moved, to say nothing of {thing}",
    "{thing} and {others} {if all_traveled { "got about more than I did" } else { "moved" }}",
  ]
  clauses[span.index % clauses.size]
}

fn one_turn(span: Span, turn: Turn) -> Text {
  match turn {
    :meet(_) => "[I met somebody new|there was a new face]"
    :discover(_) => "[I found somewhere new|the map got bigger]"
    :learn(_, _) => "[I learned something|I was educated]"
    :move(move) => {
      is_close = span.level is :month | :day
      thing = if is_close { move.possession.riddle } else { "my {move.possession.name}" }
      "{thing} {vague_verb(move)}"
    }
  }
}

fn vague_verb(move: Move) -> Str {
  match move.to {
    :home => "[turned up|came back]"
    :held_by(_) => "[changed hands|found a new keeper]"
    :lost(_) => "[went astray|was mislaid]"
    :inside(_) => "[was tidied away|was put somewhere clever]"
  }
}

fn roughly_when(span: Span, moment: Int) -> Text {
  periods: List<Text> = match span.level {
    :year => ["in spring", "in summer", "in autumn", "in winter"]
    else => ["early on", "about halfway", "near the end"]
  }

  periods[(moment - span.start()) * periods.size / span.level.length]
}
