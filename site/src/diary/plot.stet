// The few dozen turns that shape the giant's life. They're all that is settled in advance.
import ./calendar { days_a_year, year_count }
import ./cast { Craft, Neighbor, Place, Possession }
import ./dice { Dice, Seed }
import ./lore { Lore, Move, Turn, Whereabouts }
import ./script { Beat, Hiding, last_beat }

part proofs/plot

// One year. If it has a turn, that comes on `day`.
pub type Chapter { pub readonly opening: Lore, pub readonly turn: Turn?, pub readonly day: Int }
  claim 0 <= @day < days_a_year
  claim if @turn is some(turn) { @opening.allows(turn) }

pub fn Chapter.closing(self) -> Lore {
  if @turn is some(turn) { @opening.after(turn) } else { @opening }
}

pub type Plot { pub readonly chapters: List<Chapter> }
  claim @chapters.size == year_count
  claim every possession: Possession { @chapters[0].opening.has_at_hand(possession) }
  // Each year begins as the one before it ended.
  claim every year in 1..year_count { @chapters[year].opening == @chapters[year - 1].closing() }
  claim is_well_hidden(@chapters[year_count - 1].closing())

// Whether the kettle is two containers deep, and away from home, and nothing else is tucked away.
pub spec fn is_well_hidden(lore: Lore) -> Bool {
  lore.whereabouts(:kettle) is :inside(inner)
    and lore.whereabouts(inner) is :inside(outer)
    and lore.whereabouts(outer) is :held_by(_) | :lost(_)
    and every it: Possession {
      it == :kettle or it == inner or lore.whereabouts(it) is not :inside(_)
    }
}

pub fn Plot.new(seed: Seed) -> Plot {
  claim never panics
  claim terminates

  beats = script.outline(Dice(seed, :plot, 0, 0))
  var dice = Dice(seed, :plot, 1, 0)
  var lore = Lore(dice.pick(Neighbor.all), dice.pick(Place.all))
  var chapters = List<Chapter>()
  spec var history = [lore][..]
  for year in 0..year_count {
    invariant history.size == year + 1 and history[year] == lore and follows(history, beats)
    invariant if year > 0 {
      chapters[0].opening == history[0] and lore == chapters[year - 1].closing()
    }

    invariant every past in 1..year { chapters[past].opening == chapters[past - 1].closing() }

    chapter = play(edit dice, beats[year], lore)
    lore = chapter.closing()
    chapters.push(chapter)
    spec history = history + [lore]
  }

  proof ends_well_hidden(history, beats)
  Plot { chapters }
}

fn play(edit dice: Dice, beat: Beat, lore: Lore) -> Chapter {
  claim result.opening == lore and plays(lore, beat, result.closing())

  choices = ways_to_play(beat, lore).filter(turn => lore.allows(turn))
  prove if beat is :send_away(thing) and lore.has_at_hand(thing) {
    away.has(:lost(lore.places[0]))
      and choices.has(:move(Move { possession: thing, from: :home, to: :lost(lore.places[0]) }))
  }

  turn = if choices.is_empty() { none } else { some(dice.pick(choices)) }
  Chapter { opening: lore, turn, day: dice.below(days_a_year) }
}

// Every turn that would suit the beat, whether or not it could happen.
fn ways_to_play(beat: Beat, lore: Lore) -> List<Turn> {
  match beat {
    :quiet => []
    :meet => Neighbor.all.map(neighbor => Turn.meet(neighbor))
    :discover => Place.all.map(place => Turn.discover(place))
    :learn => Craft.all.flat_map(craft => Neighbor.all.map(teacher => Turn.learn(craft, teacher)))
    :wander(possession) => moves(lore, possession, away + [:home, :home, :home])
    :send_away(possession) => moves(lore, possession, away)
    :bring_home(possession) => moves(lore, possession, [:home])
    :tuck(possession, container) => moves(lore, possession, [:inside(container)])
  }
}

const away = Neighbor.all.map(neighbor => Whereabouts.held_by(neighbor))
  + Place.all.map(place => Whereabouts.lost(place))

fn moves(lore: Lore, possession: Possession, destinations: [Whereabouts]) -> List<Turn> {
  destinations.map(to => Turn.move(Move { possession, from: lore.whereabouts(possession), to }))
}
