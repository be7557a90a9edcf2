// The rules that every diary keeps. Nothing here runs, and `stet prove` proves it all.
import ./calendar { Span, Time, moment_count }
import ./cast { Possession }
import ./diary { Diary, MomentNumber, TurningPoint }
import ./ledger { Good }
import ./plot

// The finer entries add up to their summary, with the same goods gained and lost.
pub proof fn parts_add_up(diary: Diary, span: Span, good: Good) {
  require span.level != :moment
  claim span.parts().sum(part => diary.tally(part, good).gained) == diary.tally(span, good).gained
  claim span.parts().sum(part => diary.tally(part, good).lost) == diary.tally(span, good).lost

  neighbors_add_up(diary, span.parts(), good)
}

proof fn neighbors_add_up(diary: Diary, spans: [Span], good: Good) {
  require not spans.is_empty()
  require every i in 1..spans.size { spans[i - 1].end() == spans[i].start() }

  spec opening = diary.account(good, spans[0].start())
  spec closing = diary.account(good, spans[spans.size - 1].end())
  claim spans.sum(part => diary.tally(part, good).gained) == closing.gained - opening.gained
  claim spans.sum(part => diary.tally(part, good).lost) == closing.lost - opening.lost

  if spans.size > 1 { neighbors_add_up(diary, spans[..spans.size - 1], good) }
}

// At the finest level, the figures are just what the event gains and loses.
pub proof fn a_moment_counts_its_event(diary: Diary, span: Span, good: Good) {
  require span.level == :moment
  claim diary.tally(span, good).gained == diary.event(span.index).gained(good)
  claim diary.tally(span, good).lost == diary.event(span.index).lost(good)
}

// He never trades away or loses more of a good than he has as that moment begins.
pub proof fn he_only_loses_what_he_has(diary: Diary, moment: MomentNumber, good: Good) {
  claim diary.event(moment).lost(good) <= diary.account(good, moment).in_store()
}

// What he has of a good changes by just what each event gains and loses.
pub proof fn the_store_follows_the_events(diary: Diary, moment: MomentNumber, good: Good) {
  spec event = diary.event(moment)
  claim diary.account(good, moment + 1).in_store()
    == diary.account(good, moment).in_store() + event.gained(good) - event.lost(good)
}

// An event's own claim leans on the functions that chose it, so this says the same without them.
pub proof fn he_only_uses_what_he_has_and_knows(diary: Diary, moment: MomentNumber) {
  spec lore = diary.lore(moment)
  claim match diary.event(moment) {
    :errand(_, place) | :mishap(_, place) | :pastime(:ramble(place)) => lore.places.has(place)
    :trade(_, _, neighbor) | :pastime(:visit(neighbor)) => lore.neighbors.has(neighbor)
    :pastime(:use(possession)) => lore.whereabouts(possession) == :home
    :pastime(:practice(craft)) => lore.crafts.has(craft)
    :pastime(:want_tea) => lore.whereabouts(:kettle) != :home
    :turn(:meet(neighbor)) => not lore.neighbors.has(neighbor)
    :turn(:discover(place)) => not lore.places.has(place)
    :turn(:learn(craft, teacher)) => lore.neighbors.has(teacher) and not lore.crafts.has(craft)
    :turn(:move(move)) => move.to != move.from and (move.to is not :inside(_) or move.from == :home)
  }
}

// Nothing is learned and no possession moves, except by an event that the diary tells of.
pub proof fn nothing_changes_unwritten(diary: Diary, moment: MomentNumber) {
  claim diary.lore(moment + 1) == match diary.event(moment) {
    :turn(turn) => diary.lore(moment).after(turn)
    else => diary.lore(moment)
  }
}

// A possession is only ever passed on from where it really is, so its trail has no jump in it.
pub proof fn trails_are_unbroken(diary: Diary, moment: MomentNumber) {
  claim if diary.event(moment) is :turn(:move(move)) {
    diary.lore(moment).whereabouts(move.possession) == move.from
      and diary.lore(moment + 1).whereabouts(move.possession) == move.to
  }
}

// He starts with all his things, and each stays where it is for as long as no event moves it.
pub proof fn things_stay_put(diary: Diary, thing: Possession, start: Time, end: Time) {
  require start <= end
  require every moment in start..end {
    not (diary.event(moment) is :turn(:move(move)) and move.possession == thing)
  }

  claim diary.lore(0).whereabouts(thing) == :home
  claim diary.lore(end).whereabouts(thing) == diary.lore(start).whereabouts(thing)

  if start < end {
    things_stay_put(diary, thing, start, end - 1)
    nothing_changes_unwritten(diary, end - 1)
  }
}

// A stranger never gets one of his things, and none is lost where he has never been.
pub proof fn trails_stay_in_his_world(diary: Diary, moment: MomentNumber) {
  spec before = diary.lore(moment)
  claim if diary.event(moment) is :turn(:move(move)) {
    match move.to {
      :home => true
      :held_by(neighbor) => before.neighbors.has(neighbor)
      :lost(place) => before.places.has(place)
      :inside(container) => before.whereabouts(container) == :home and container != move.possession
    }
  }
}

// The kettle always ends up two containers deep, and away from home.
pub proof fn the_kettle_is_well_hidden(diary: Diary) {
  claim plot.is_well_hidden(diary.lore(moment_count))
}

// Hints and trails are made from turning points, which are all the turns that moments tell of.
pub proof fn turning_points_are_the_turns(diary: Diary, span: Span, point: TurningPoint) {
  claim diary.turning_points(span).has(point)
    == (span.start() <= point.moment < span.end()
      and diary.event(point.moment) == :turn(point.turn))
}
