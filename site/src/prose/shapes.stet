// The shapes that a summary's sentence can take, and which of them each span gets.
import ../diary/calendar { Level, Span }
import ../diary/dice { Dice, Seed }

pub type Shape =
  | in_which
  | verdict_first
  | this_time
  | reminiscence
  | goods_first
  | verdict_last
  | headline
  | verdict_between
  | all_told

// `time` is such as "damp year". `goods` and `news` are whole clauses.
pub fn Shape.pattern(self, time: Str, goods: Str, news: Str) -> Text {
  match self {
    :in_which => "A {time}, in which {goods}, and {news}."
    :verdict_first => "[A|Another|What a|Rather a] {time}: {goods}, and {news}."
    :this_time => "This {time} {goods}, and {news}."
    :reminiscence => "Ah, the {time} when {goods}, and {news}."
    :goods_first => "{goods} in one {time}, and {news}."
    :verdict_last => "{goods}, and {news}: [quite|such] a {time}."
    :headline => "{news}, in a {time} when {goods}."
    :verdict_between => "{news}; it was a {time}, and {goods}."
    :all_told => "{news}; all told, {goods} this {time}."
  }
}

// Every other span rolls for its shape. Each of the rest avoids what was rolled on either side, so
// no summary has to know what was written before it.
pub fn of(seed: Seed, span: Span) -> Shape {
  if span.index % 2 == 0 { return roll(seed, span.level, span.index, Shape.all) }
  earlier = roll(seed, span.level, span.index - 1, Shape.all)
  later = roll(seed, span.level, span.index + 1, Shape.all)
  roll(seed, span.level, span.index, Shape.all.filter(it => it != earlier and it != later))
}

fn roll(seed: Seed, level: Level, index: Int, choices: [Shape]) -> Shape {
  var dice = Dice(seed, :shape, Int(level), index)
  dice.pick(choices)
}

pub proof fn never_twice_running(seed: Seed, summary: Span, position: Int) {
  require 0 < position < summary.parts().size
  claim of(seed, summary.parts()[position]) != of(seed, summary.parts()[position - 1])
}
