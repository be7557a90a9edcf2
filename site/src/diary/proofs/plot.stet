// Why playing a script, year by year, leaves the kettle well hidden.
part of plot

// Whether a year has done with the possessions what its beat asked for.
spec fn plays(before: Lore, beat: Beat, after: Lore) -> Bool {
  opaque

  every thing: Possession {
    if beat.subject() != thing or before.whereabouts(thing) is :inside(_) {
      after.whereabouts(thing) == before.whereabouts(thing)
    } else {
      match beat {
        :bring_home(_) => after.whereabouts(thing) == :home
        :send_away(_) => after.whereabouts(thing) is :held_by(_) | :lost(_)
        :tuck(_, container) => if before.has_at_hand(thing)
            and before.has_at_hand(container)
            and thing.bulk <= container.room {
          after.whereabouts(thing) == :inside(container)
        }
        else => after.whereabouts(thing) is not :inside(_)
      }
    }
  }
}

// Whether things are where the hiding needs them to be as this year begins.
spec fn is_on_course(hiding: Hiding, beats: [Beat], year: Int, lore: Lore) -> Bool {
  every thing: Possession {
    if thing == :kettle and year > hiding.first {
      lore.whereabouts(thing) == :inside(hiding.inner)
    } else if thing == hiding.inner and year > hiding.second {
      lore.whereabouts(thing) == :inside(hiding.outer)
    } else {
      match last_beat(beats, thing, year) {
        :bring_home(_) => lore.whereabouts(thing) == :home
        :send_away(_) => lore.whereabouts(thing) is :held_by(_) | :lost(_)
        else => lore.whereabouts(thing) is not :inside(_)
      }
    }
  }
}

// `history` has the lore as each year began.
spec fn follows(history: [Lore], beats: [Beat]) -> Bool {
  0 < history.size <= beats.size + 1
    and (every thing: Possession { history[0].has_at_hand(thing) })
    and every year in 1..history.size { plays(history[year - 1], beats[year - 1], history[year]) }
}

proof fn ends_well_hidden(history: [Lore], beats: [Beat]) {
  require follows(history, beats) and history.size == beats.size + 1
  require any hiding: Hiding { hiding.is_in(beats) }
  claim is_well_hidden(history[beats.size])

  prove every hiding: Hiding {
    if hiding.is_in(beats) { is_well_hidden(history[beats.size]) }
  } by {
    goes_to_plan(hiding, history, beats, beats.size)
  }
}

proof fn goes_to_plan(hiding: Hiding, history: [Lore], beats: [Beat], year: Int) {
  require hiding.is_in(beats) and follows(history, beats) and 0 <= year < history.size
  claim is_on_course(hiding, beats, year, history[year])

  if year > 0 { goes_to_plan(hiding, history, beats, year - 1) }
}
