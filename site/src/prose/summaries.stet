// The one sentence that sums up a century, a decade, a year, a month or a day.
import ../diary/calendar { Span }
import ../diary/diary { Diary, Tally }
import ../diary/dice { Dice }
import ../diary/event { Event }
import ../diary/ledger { Good }
import ./grammar { at, quantity, say }
import ./hints
import ./shapes

// `tallies` has the span's tally of each good.
pub fn sum_up(edit dice: Dice, diary: Diary, span: Span, tallies: [Tally]) -> Text {
  claim before hints.hint(_, hinted, points) {
    hinted == span and points == diary.turning_points(span)
  }

  time = "{mood(span)} {if span.level == :whole { "life" } else { span.level.name }}"
  goods = dealings(edit dice, tallies)
  news =
    hints.hint(edit dice, span, diary.turning_points(span)) else small_talk(edit dice, diary, span)
  say(edit dice, [shapes.of(diary.seed, span).pattern(time, "I {goods}", news)])
}

fn mood(span: Span) -> Str {
  if span.level is not :month | :day {
    return "[damp|drowsy|brisk|noisy|thundery|middling|creaky|golden|muddled|lumbering|peckish|grand]"
  }

  match Span.around(span.start(), :month).position() {
    0..=2 => "[dripping|muddy|green|blustery|sneezy|hopeful|showery]"
    3..=5 => "[sweltering|buzzing|lazy|dusty|sunburnt|thundery|long]"
    6..=8 => "[misty|rustling|smoky|mellow|soggy|windy|russet]"
    else => "[bitter|snowy|dark|slippery|sniffling|glittering|short]"
  }
}

// Something true of the goods, to follow "I".
fn dealings(edit dice: Dice, tallies: [Tally]) -> Text {
  var facts = List<Text>()
  for i, good in Good.all {
    (gained, lost) = (tallies[i].gained, tallies[i].lost)
    if gained > 0 {
      facts.push("[came by|brought home] {quantity(gained, good)}")
    }

    if lost > 0 {
      facts.push("[got through|parted with] {quantity(lost, good)}")
    }

    if gained > lost {
      facts.push("ended {quantity(gained - lost, good)} the richer")
    }

    if gained < lost {
      facts.push("ended {quantity(lost - gained, good)} the poorer")
    }
  }

  if facts.is_empty() { "neither gained nor lost a crumb" } else { dice.pick(facts) }
}

// What there is to say of a span that has no turns.
fn small_talk(edit dice: Dice, diary: Diary, span: Span) -> Text {
  proved require diary.turning_points(span).is_empty()

  // He only recalls what happened in one of the span's own moments.
  claim before recollection(event) {
    any moment in span.start()..span.end() { diary.event(moment) == event }
  }

  if span.level != :day and dice.one_in(4) {
    return "[all my things stayed put|nothing worth keeping was mislaid|little of note happened]"
  }

  recollection(diary.event(span.start() + dice.below(span.level.length)))
}

fn recollection(event: Event) -> Text {
  match event {
    :errand(_, place) => "I [had some luck|did well for myself] {at(place)}"
    :trade(_, _, partner) => "I [did business|struck a bargain|matched wits] with {partner.title}"
    :mishap(_, place) => "[there was an incident|I will not discuss what happened] {at(place)}"
    :pastime(:visit(neighbor)) => "I [saw something|saw quite enough] of {neighbor.title}"
    :pastime(:ramble(place)) => "I [took the air|had a thought] {at(place)}"
    :pastime(:practice(craft)) => "I [kept up|had complaints about] my {craft.name}"
    :pastime(:want_tea) => "I [longed for|could have done with] a cup of tea"
    :pastime(:use(_)) | :turn(_) => "I [pottered about|found time to myself]"
  }
}
