import ../diary/calendar { whole_diary }
import ../diary/cast { Craft, Neighbor, Place, Possession }
import ../diary/diary { Diary }
import ../diary/dice { Seed }
import ../diary/ledger { Good }
import ./grammar { quantity }

fn told(diary: Diary, moment: Int) -> Text {
  var dice = Dice(diary.seed, :wording, 0, moment)
  tell(edit dice, diary.event(moment))
}

test "a moment's words give exactly the goods that came and went" {
  diary = Diary(3)
  for moment in 500_000..503_000 {
    (event, text) = (diary.event(moment), told(diary, moment))
    for good in Good.all {
      amount = event.gained(good) + event.lost(good)
      expect (text.contains(good.singular) or text.contains(good.plural)) == (amount > 0)
      if amount > 0 { expect text.contains(" {quantity(amount, good)}") }
    }

    // Each way of telling a trade has what he gave before what he got.
    if event is :trade(gave, got, _) {
      (before, _) = text.cut_text(quantity(got.amount, got.good))
      expect before.contains(quantity(gave.amount, gave.good))
    }
  }
}

test "an everyday moment names only what he has at hand or knows" {
  diary = Diary(each(1, 2))
  for moment in 0..2_268_000 by 757 {
    if diary.event(moment) is :turn(_) { continue }
    (lore, text) = (diary.lore(moment), told(diary, moment))
    expect Possession.all.all(it => lore.has_at_hand(it) or not text.contains(it.name))
    expect Neighbor.all.all(it => lore.neighbors.has(it) or not text.contains(it.title))
    expect Place.all.all(it => lore.places.has(it) or not text.contains(it.title))
    expect Craft.all.all(it => lore.crafts.has(it) or not text.contains(it.name))
  }
}

test "a possession's move says what it was and where it went" (seed: Seed) {
  diary = Diary(seed)
  for point in diary.turning_points(whole_diary) {
    :move(move) = point.turn else continue
    text = told(diary, point.moment)
    expect text.contains("my {move.possession.name}")
    if move.from is :held_by(giver) and move.to is :held_by(taker) {
      expect text.contains(giver.title) and text.contains("to {taker.title}")
    }

    match move.to {
      :home => expect text.contains("home") or text.contains("back")
      :held_by(neighbor) => expect text.contains(neighbor.title)
      :lost(place) => expect text.contains(place.title)
      :inside(container) => expect text.contains("inside my {container.name}")
    }
  }
}
