// What the giant's phrases mean. Each function lists all that he could truthfully say of some
// facts, and the tests expect him to say one of those. So a new phrase fails until it's given a
// meaning here. Nothing here may call the grammar, or one slip would change both.
import ../diary/calendar { Span }
import ../diary/cast { Place, Possession }
import ../diary/diary { Tally, TurningPoint }
import ../diary/event { Event, Lot }
import ../diary/ledger { Good }
import ../diary/lore { Move, Turn }

fn spelled(count: Int) -> Text {
  words = "no one two three four five six seven eight nine ten eleven twelve".words().list()
  if count <= 12 { words[count] } else { count.with_commas() }
}

fn true_time(span: Span, moment: Int) -> Str {
  elapsed = moment - span.start()
  if span.level == :year {
    return match Span.around(moment, :month).position() + 1 {
      1..=3 => "in spring"
      4..=6 => "in summer"
      7..=9 => "in autumn"
      else => "in winter"
    }
  }

  if 3 * elapsed < span.level.length { return "early on" }
  if 3 * elapsed < 2 * span.level.length { "about halfway" } else { "near the end" }
}

pub fn true_weather(month: Span) -> List<Text> {
  match month.position() + 1 {
    1..=3 => ["dripping", "muddy", "green", "blustery", "sneezy", "hopeful", "showery"]
    4..=6 => ["sweltering", "buzzing", "lazy", "dusty", "sunburnt", "thundery", "long"]
    7..=9 => ["misty", "rustling", "smoky", "mellow", "soggy", "windy", "russet"]
    else => ["bitter", "snowy", "dark", "slippery", "sniffling", "glittering", "short"]
  }
}

fn true_changes(span: Span, turn: Turn) -> List<Text> {
  match turn {
    :meet(_) => ["I met somebody new", "there was a new face"]
    :discover(_) => ["I found somewhere new", "the map got bigger"]
    :learn(_, _) => ["I learned something", "I was educated"]
    :move(move) => {
      verbs: List<Text> = match move.to {
        :home => ["turned up", "came back"]
        // Its moment may tell of a loan, so these can only say who has it, and not whose it is.
        :held_by(_) => ["changed hands", "found a new keeper"]
        :lost(_) => ["went astray", "was mislaid"]
        :inside(_) => ["was tidied away", "was put somewhere clever"]
      }

      thing = move.possession
      verbs.map(verb => {
        if span.level is :month | :day { "{thing.riddle} {verb}" } else { "my {thing.name} {verb}" }
      })
    }
  }
}

pub fn true_hints(span: Span, points: [TurningPoint]) -> List<Text> {
  if points is [point] {
    return true_changes(span, point.turn).map(it => "{true_time(span, point.moment)} {it}")
  }

  moves = points.filter_map(point => if point.turn is :move(move) { move } else { none })
  things = Possession.all.filter(thing => moves.any(move => move.possession == thing))
  if things.is_empty() {
    return ["my world grew more than once", "my world widened more than once"]
  }

  // None of these may suggest a swap, since the things' moves have nothing to do with each other.
  var verbs: List<Text> = ["would not stay put", "got moved", "each made a move", "moved"]
  all_traveled =
    things.all(thing => moves.any(move => move.possession == thing and move.to is not :inside(_)))
  if all_traveled {
    verbs += ["went traveling", "took to wandering", "got about more than I did", "had adventures"]
  }

  match things {
    [only] => verbs.map(verb => "my {only.name} {verb}")
    [one, other] => verbs.flat_map(verb => [
      "my {one.name} and my {other.name} {verb}",
      "my {other.name} and my {one.name} {verb}",
    ])
    else => {
      // The reader is after the kettle, so it's never one of the other things.
      named = things.filter(thing => thing == :kettle or not things.has(:kettle))
      others = "{spelled(things.size - 1)} other things"
      named.flat_map(thing => true_of_many("my {thing.name}", others, verbs, all_traveled))
    }
  }
}

fn true_of_many(thing: Str, others: Str, verbs: [Text], all_traveled: Bool) -> List<Text> {
  var hints: List<Text> = [
    "there was no keeping track of {thing}, or of {others}",
    "something became of {thing}, and of {others}",
    "{thing} would not stay put, nor would {others}",
  ]
  if all_traveled { hints.push("{thing} led {others} a merry chase") }
  for verb in verbs {
    hints.push("{thing} and {others} {verb}")
    hints.push("{thing} {verb}, as did {others}")
    hints.push("{others} {verb}, as did {thing}")
    hints.push("{others} {verb}, to say nothing of {thing}")
  }

  hints
}

pub fn counted(count: Int, good: Good) -> Text {
  "{spelled(count)} {if count == 1 { good.singular } else { good.plural }}"
}

pub fn true_dealings(good: Good, tally: Tally) -> List<Text> {
  (gained, lost) = (counted(tally.gained, good), counted(tally.lost, good))
  difference = counted((tally.gained - tally.lost).abs(), good)
  var truths = List<Text>()
  if tally.gained > 0 { truths += ["came by {gained}", "brought home {gained}"] }
  if tally.lost > 0 { truths += ["got through {lost}", "parted with {lost}"] }
  if tally.gained > tally.lost { truths.push("ended {difference} the richer") }
  if tally.gained < tally.lost { truths.push("ended {difference} the poorer") }
  truths
}

pub fn there(place: Place) -> Text { "{place.preposition} {place.title}" }

pub fn true_recollections(event: Event) -> List<Text> {
  match event {
    :errand(_, place) => ["I had some luck {there(place)}", "I did well for myself {there(place)}"]
    :trade(_, _, partner) =>
      ["did business", "struck a bargain", "matched wits"].map(it => "I {it} with {partner.title}")
    :mishap(_, place) => [
      "there was an incident {there(place)}",
      "I will not discuss what happened {there(place)}",
    ]
    :pastime(:visit(host)) => [
      "I saw something of {host.title}",
      "I saw quite enough of {host.title}",
    ]
    :pastime(:ramble(place)) => ["I took the air {there(place)}", "I had a thought {there(place)}"]
    :pastime(:practice(craft)) => [
      "I kept up my {craft.name}",
      "I had complaints about my {craft.name}",
    ]
    :pastime(:want_tea) => ["I longed for a cup of tea", "I could have done with a cup of tea"]
    :pastime(:use(_)) => ["I pottered about", "I found time to myself"]
    :turn(_) => []
  }
}

pub const true_of_no_turns: List<Text> = [
  "all my things stayed put",
  "nothing worth keeping was mislaid",
  "little of note happened",
]

// The shapes of a summary, each with its spellings. None says that one clause caused the other, or
// lets the time of the news pass for that of the goods.
pub const true_shapes: List<List<Text>> = [
  ["a TIME, in which GOODS, and NEWS."],
  ["a", "another", "what a", "rather a"].map(opening => "{opening} TIME: GOODS, and NEWS."),
  ["this TIME GOODS, and NEWS."],
  ["ah, the TIME when GOODS, and NEWS."],
  ["GOODS in one TIME, and NEWS."],
  ["GOODS, and NEWS: quite a TIME.", "GOODS, and NEWS: such a TIME."],
  ["NEWS, in a TIME when GOODS."],
  ["NEWS; it was a TIME, and GOODS."],
  ["NEWS; all told, GOODS this TIME."],
]

// A moment is told at more length, so these give just the words that say who did what. A * stands
// for any others.
pub fn true_gists(event: Event) -> List<Text> {
  match event {
    :errand(got, _) => gists_of_gain(got)
    :mishap(lost, _) => gists_of_loss(lost)
    :trade(given, taken, partner) => {
      (gave, got) = (counted(given.amount, given.good), counted(taken.amount, taken.good))
      [
        " {gave} with {partner.title} for {got}.",
        "{partner.title} * me out of {gave}, and left {got}.",
        "with {partner.title}: my {gave} for {got}.",
        "Gave {partner.title} {gave} and * {got}.",
      ]
    }
    :pastime(:use(possession)) => ["my {possession.name}", "the {possession.name}"]
    :pastime(:visit(host)) => ["{host.title}. {host.they} "]
    :pastime(:ramble(place)) => [there(place)]
    :pastime(:practice(craft)) => [craft.name]
    :pastime(:want_tea) => ["Thought about tea", "Wanted tea"]
    :turn(:meet(neighbor)) => ["a stranger, who turns out to be {neighbor.title}"]
    :turn(:discover(place)) => ["discovered {place.title}"]
    :turn(:learn(craft, teacher)) => ["{teacher.title} has taught me to {craft.verb}"]
    :turn(:move(move)) => gists_of_move(move)
  }
}

fn gists_of_gain(lot: Lot) -> List<Text> {
  gists = [
    "Picked #", "Gathered #", " # in my beard", "followed home * by #", "cornered #", "dug out #",
    "Caught #", "left # for me", "Pulled #", "up came #", "found #", "Found #", "He *, leaving #",
    "was paid #", "Pried loose #", "Pocketed #", "took # prisoner", " to * for #",
  ]
  gists.map(gist => gist.replace("#", counted(lot.amount, lot.good)))
}

fn gists_of_loss(lot: Lot) -> List<Text> {
  gists = [
    "blew # into the next", "Woke # short", "Put # down on a cloud", "Sat on #", " # *. All gone",
    "Was robbed of #", "Lost #", "Threw #", "inhaled #", "Had a sip * It came to #", "spilled #",
    "Gargled * with #", "Cured my hiccups * with #", "Still waiting for #", "Left #",
    "Mistook # for dumplings", "Put # somewhere safe * Too safe",
  ]
  gists.map(gist => gist.replace("#", counted(lot.amount, lot.good)))
}

fn gists_of_move(move: Move) -> List<Text> {
  thing = "my {move.possession.name}"
  match (move.from, move.to) {
    (:home, :inside(container)) => ["Tucked {thing} inside my {container.name}"]
    (:home, :held_by(taker)) => [
      "Lent {thing} to {taker.title}",
      "Bet {taker.title} *. {taker.they} has {thing} now",
    ]
    (:home, :lost(place)) => [
      "Put {thing} down {there(place)} * came home without it",
      "Threw {thing} * It came down somewhere {there(place)}",
    ]
    (:held_by(giver), :home) => [
      "{giver.title} brought {thing} home",
      "{giver.title} gave {thing} back",
    ]
    (:held_by(giver), :held_by(taker)) => ["{giver.title} has * {thing} to {taker.title}"]
    (:held_by(giver), :lost(place)) => ["{giver.title} confesses to leaving {thing} {there(place)}"]
    (:lost(place), :home) => ["{there(place)}. It was {thing}! Carried it home"]
    (:lost(place), :held_by(taker)) => ["{taker.title} found {thing} {there(place)}"]
    else => []
  }
}
