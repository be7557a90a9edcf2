// The outline of a diary's story. It says what sort of thing should happen in which year, and
// leaves the particulars until that year comes.
import ./calendar { year_count }
import ./cast { Craft, Neighbor, Place, Possession }
import ./dice { Dice }

pub type Beat =
  | quiet
  | meet
  | discover
  | learn
  | wander(Possession)
  | send_away(Possession)
  | bring_home(Possession)
  | tuck(possession: Possession, container: Possession)

type Script { dice: Dice, beats: List<Beat> }

// Returns a beat for each year.
pub fn outline(take dice: Dice) -> List<Beat> {
  inner = dice.pick([Possession.nightcap, Possession.boot])
  outer = dice.pick([Possession.trunk, Possession.bathtub])
  var script = Script { dice, beats: List.filled(year_count, Beat.quiet) }
  script.hide_kettle(inner, outer)
  script.spread(0, 450, List.filled(Neighbor.all.size - 1, Beat.meet))
  script.spread(0, 500, List.filled(Place.all.size - 1, Beat.discover))
  script.spread(0, 800, List.filled(Craft.all.size, Beat.learn))
  for possession in Possession.all {
    if [Possession.kettle, inner, outer].has(possession) { continue }
    script.spread(0, year_count, List.filled(5, Beat.wander(possession)))
  }

  script.beats
}

// The kettle ends up inside one thing, which ends up inside another, which leaves home for good.
// So it takes three trails to find it.
fn Script.hide_kettle(edit self, inner: Possession, outer: Possession) {
  first = 330 + @dice.below(140)
  second = first + 150 + @dice.below(80)
  @beats[first] = :tuck(:kettle, inner)
  @beats[second] = :tuck(inner, outer)
  @spread(0, first, round_trip(:kettle, 3))
  @spread(0, first, round_trip(inner, 1))
  @spread(first, second, round_trip(inner, 2))
  @spread(0, second, round_trip(outer, 1))
  @spread(second, year_count, List.filled(3, Beat.send_away(outer)))
}

fn round_trip(possession: Possession, stop_count: Size) -> List<Beat> {
  List.filled(stop_count, Beat.send_away(possession)) + [Beat.bring_home(possession)]
}

// Gives the beats, in order, to years from `start` up to `end` that haven't got one.
fn Script.spread(edit self, start: Int, end: Int, beats: [Beat]) {
  share = (end - start) / beats.size
  for i, beat in beats {
    years = List.filled_by(share, offset => start + i * share + offset)
    free_years = years.filter(year => @beats[year] == :quiet)
    chosen = @dice.pick(free_years)
    @beats[chosen] = beat
  }
}
