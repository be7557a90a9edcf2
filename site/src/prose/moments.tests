import ../diary/calendar { whole_diary }
import ../diary/cast { Craft, Neighbor, Place, Possession }
import ../diary/diary { Diary }
import ../diary/dice { Seed }
import ../diary/event { Lot }
import ../diary/ledger { Good }
import ../diary/lore { Lore, Move, Turn, Whereabouts }
import ./glossary { true_gists }
import ./grammar { quantity }

fn told(diary: Diary, moment: Int) -> Text {
  var dice = Dice(diary.seed, :wording, 0, moment)
  tell(edit dice, diary.event(moment))
}

test "a moment's words give exactly the goods that came and went" {
  diary = Diary(3)
  for moment in 500_000..503_000 {
    (event, text) = (diary.event(moment), told(diary, moment))
    for good in Good.all {
      amount = event.gained(good) + event.lost(good)
      expect (text.contains(good.singular) or text.contains(good.plural)) == (amount > 0)
      if amount > 0 { expect text.contains(" {quantity(amount, good)}") }
    }

    // Each way of telling a trade has what he gave before what he got.
    if event is :trade(gave, got, _) {
      (before, _) = text.cut_text(quantity(got.amount, got.good))
      expect before.contains(quantity(gave.amount, gave.good))
    }
  }
}

test "an everyday moment names only what he has at hand or knows" {
  diary = Diary(each(1, 2))
  for moment in 0..2_268_000 by 757 {
    if diary.event(moment) is :turn(_) { continue }
    (lore, text) = (diary.lore(moment), told(diary, moment))
    expect Possession.all.all(it => lore.has_at_hand(it) or not text.contains(it.name))
    expect Neighbor.all.all(it => lore.neighbors.has(it) or not text.contains(it.title))
    expect Place.all.all(it => lore.places.has(it) or not text.contains(it.title))
    expect Craft.all.all(it => lore.crafts.has(it) or not text.contains(it.name))
  }
}

test "a possession's move says what it was and where it went" (seed: Seed) {
  diary = Diary(seed)
  for point in diary.turning_points(whole_diary) {
    :move(move) = point.turn else continue
    text = told(diary, point.moment)
    expect text.contains("my {move.possession.name}")
    if move.from is :held_by(giver) and move.to is :held_by(taker) {
      expect text.contains(giver.title) and text.contains("to {taker.title}")
    }

    match move.to {
      :home => expect text.contains("home") or text.contains("back")
      :held_by(neighbor) => expect text.contains(neighbor.title)
      :lost(place) => expect text.contains(place.title)
      :inside(container) => expect text.contains("inside my {container.name}")
    }
  }
}

fn has_gist(text: Str, gist: Str) -> Bool {
  var rest = text[..]
  for words in gist.split('*') {
    (_, some(after)) = rest.cut_text(words) else return false
    rest = after
  }

  true
}

fn names_of(whereabouts: Whereabouts) -> List<Text> {
  match whereabouts {
    :home => []
    :held_by(neighbor) => [neighbor.title]
    :lost(place) => [place.title]
    :inside(container) => [container.name]
  }
}

// This is how both "dance" and "dancing" begin.
fn stem(craft: Craft) -> Text { craft.verb.strip_suffix("e") else craft.verb }

const all_names: List<Text> = Neighbor.all.map(it => "{it.title}")
  + Place.all.map(it => "{it.title}")
  + Possession.all.map(it => "{it.name}")
  + Craft.all.map(stem)

fn names_in(event: Event) -> List<Text> {
  match event {
    :errand(_, place) | :mishap(_, place) | :pastime(:ramble(place)) | :turn(:discover(place)) => [
      place.title,
    ]
    :trade(_, _, neighbor) | :pastime(:visit(neighbor)) | :turn(:meet(neighbor)) => [neighbor.title]
    :pastime(:use(possession)) => [possession.name]
    :pastime(:practice(craft)) => [stem(craft)]
    :pastime(:want_tea) => []
    :turn(:learn(craft, teacher)) => [stem(craft), teacher.title]
    :turn(:move(move)) => names_of(move.from) + names_of(move.to) + ["{move.possession.name}"]
  }
}

// With this many rolls, each pattern for the event comes up.
fn expect_true_words(edit dice: Dice, event: Event) {
  gists = true_gists(event)
  for _ in 0..30 {
    text = tell(edit dice, event)
    expect all_names.filter(name => text.contains(name)).sorted() == names_in(event).sorted()
    expect gists.any(gist => has_gist(text, gist))
  }
}

test "each move that could happen says where the thing was and where it went, and nowhere else" {
  thing = each(Possession.all)
  var dice = Dice(1, :wording, 0, Int(thing))
  var lore = Lore(:ogg, :wood)
  for neighbor in Neighbor.all[1..] { lore = lore.after(:meet(neighbor)) }
  for place in Place.all[1..] { lore = lore.after(:discover(place)) }

  everywhere = [Whereabouts.home]
    + Neighbor.all.map(it => Whereabouts.held_by(it))
    + Place.all.map(it => Whereabouts.lost(it))
    + Possession.all.map(it => Whereabouts.inside(it))
  var count = 0
  for from in everywhere {
    going_there = Turn.move(Move { possession: thing, from: :home, to: from })
    before = if lore.allows(going_there) { lore.after(going_there) } else { lore }
    for to in everywhere {
      event = Event.turn(:move(Move { possession: thing, from, to }))
      if not event.suits(before) { continue }
      expect_true_words(edit dice, event)
      count += 1
    }
  }

  // It can go between any two of the thirteen sites, unless both are wild, or into what it fits.
  expect count == 13 * 12 - 6 * 5 + Possession.all.count(it => it.room >= thing.bulk)
}

test "each meeting, discovery, lesson and pastime is told as what it was, and names no others" {
  var dice = Dice(1, :wording, 0, 0)
  events = Neighbor.all.flat_map(it => [Event.turn(:meet(it)), :pastime(:visit(it))])
    + Place.all.flat_map(it => [Event.turn(:discover(it)), :pastime(:ramble(it))])
    + Craft.all.flat_map(craft => Neighbor.all.map(it => Event.turn(:learn(craft, it))))
    + Craft.all.map(it => Event.pastime(:practice(it)))
    + Possession.all.map(it => Event.pastime(:use(it)))
    + [Event.pastime(:want_tea)]
  for event in events { expect_true_words(edit dice, event) }
}

test "an errand is told as a gain and a mishap as a loss, with the right place or partner" {
  lot = Lot { good: each(Good.all), amount: each(1, 12, 13) }
  other = Lot { good: if lot.good == :ale { :sheep } else { :ale }, amount: 3 }
  var dice = Dice(1, :wording, 0, lot.amount)
  events = Place.all.flat_map(it => [Event.errand(lot, it), :mishap(lot, it)])
    + Neighbor.all.map(it => Event.trade(lot, other, it))
  for event in events { expect_true_words(edit dice, event) }
}
