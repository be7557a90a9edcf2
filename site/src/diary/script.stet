// The outline of a diary's story. It says what sort of thing should happen in which year, and
// leaves the particulars until that year comes.
import ./calendar { year_count }
import ./cast { Craft, Neighbor, Place, Possession }
import ./dice { Dice }

part proofs/script

pub type Beat =
  | quiet
  | meet
  | discover
  | learn
  | wander(Possession)
  | send_away(Possession)
  | bring_home(Possession)
  | tuck(possession: Possession, container: Possession)

// The possession that the beat would move.
pub spec fn Beat.subject(self) -> Possession? {
  match self {
    :wander(thing) | :send_away(thing) | :bring_home(thing) | :tuck(thing, _) => thing
    else => none
  }
}

// The thing's last beat before this year.
pub spec fn last_beat(beats: [Beat], thing: Possession, year: Int) -> Beat {
  if not (0 < year <= beats.size) { return :quiet }
  if beats[year - 1].subject() == thing {
    beats[year - 1]
  } else {
    last_beat(beats, thing, year - 1)
  }
}

// The kettle goes into `inner` in the year `first`, and that into `outer` in the year `second`.
pub data Hiding { inner: Possession, outer: Possession, first: Int, second: Int }

// Whether the beats have just those two tucks, bring things home in time for each, and end by
// sending `outer` away.
pub spec fn Hiding.is_in(self, beats: [Beat]) -> Bool {
  (@inner is :nightcap | :boot)
    and (@outer is :trunk | :bathtub)
    and 0 <= @first < @second < beats.size
    and (every year, beat in beats { beat is not :tuck(_, _) or year == @first or year == @second })
    and last_beat(beats, :kettle, @first) == :bring_home(:kettle)
    and last_beat(beats, @inner, @first) == :bring_home(@inner)
    and beats[@first] == :tuck(:kettle, @inner)
    and last_beat(beats, @inner, @second) == :bring_home(@inner)
    and last_beat(beats, @outer, @second) == :bring_home(@outer)
    and beats[@second] == :tuck(@inner, @outer)
    and last_beat(beats, @outer, beats.size) == :send_away(@outer)
}

type Script { dice: Dice, beats: List<Beat> }
  claim @beats.size == year_count

// Returns a beat for each year.
pub fn outline(take dice: Dice) -> List<Beat> {
  claim result.size == year_count
  claim any hiding: Hiding { hiding.is_in(result) }
  claim never panics

  inner = dice.pick([Possession.nightcap, Possession.boot])
  outer = dice.pick([Possession.trunk, Possession.bathtub])
  var script = Script { dice, beats: List.filled(year_count, Beat.quiet) }
  script.hide_kettle(inner, outer)
  script.spread(0, 450, List.filled(Neighbor.all.size - 1, Beat.meet))
  script.spread(0, 500, List.filled(Place.all.size - 1, Beat.discover))
  script.spread(0, 800, List.filled(Craft.all.size, Beat.learn))
  for i, possession in Possession.all {
    invariant busy_years(script.beats) <= 30 + 5 * i
    invariant any hiding: Hiding {
      hiding.inner == inner and hiding.outer == outer and hiding.is_in(script.beats)
    }

    if [Possession.kettle, inner, outer].has(possession) { continue }
    script.spread(0, year_count, List.filled(5, Beat.wander(possession)))
  }

  script.beats
}

// The kettle ends up inside one thing, which ends up inside another, which leaves home for good.
// So it takes three trails to find it.
fn Script.hide_kettle(edit self, inner: Possession, outer: Possession) {
  proved require (inner is :nightcap | :boot) and (outer is :trunk | :bathtub)
  proved require every beat in @beats { beat == :quiet }
  claim any hiding: Hiding {
    hiding.inner == inner and hiding.outer == outer and hiding.is_in(@beats)
  }

  claim busy_years(@beats) <= 16

  first = 330 + @dice.below(140)
  second = first + 150 + @dice.below(80)
  @beats[first] = :tuck(:kettle, inner)
  @beats[second] = :tuck(inner, outer)
  @spread(0, first, round_trip(:kettle, 3))
  @spread(0, first, round_trip(inner, 1))
  @spread(first, second, round_trip(inner, 2))
  @spread(0, second, round_trip(outer, 1))
  @spread(second, year_count, List.filled(3, Beat.send_away(outer)))
  prove Hiding { inner, outer, first, second }.is_in(@beats)
}

fn round_trip(possession: Possession, stop_count: Size) -> List<Beat> {
  List.filled(stop_count, Beat.send_away(possession)) + [Beat.bring_home(possession)]
}

// Gives the beats, in order, to years from `start` up to `end` that haven't got one.
fn Script.spread(edit self, start: Int, end: Int, beats: [Beat]) {
  proved require 0 <= start <= end <= year_count and not beats.is_empty()

  // Each beat's share of the years is sure to have a free one.
  proved require busy_years(@beats) + beats.size <= (end - start) / beats.size
  claim busy_years(@beats) <= busy_years(old @beats) + beats.size
  claim never panics

  claim only_adds(old @beats, @beats, beats, start, end)

  // The last of the beats comes last.
  spec last = beats[beats.size - 1]
  claim if last.subject() is some(thing)
      and (every year in start..end { (old @beats)[year].subject() != thing }) {
    last_beat(@beats, thing, end) == last
  }

  // Earlier years, and other things' stories, end as they did.
  claim every thing: Possession {
    every year in 0..=year_count {
      if year <= start or (every beat in beats { beat.subject() != thing }) {
        last_beat(@beats, thing, year) == last_beat(old @beats, thing, year)
      }
    }
  } by {
    story_is_kept(old @beats, @beats, thing, year)
  }

  spec var latest = start - 1
  share = (end - start) / beats.size
  for i, beat in beats {
    invariant busy_years(@beats) <= busy_years(old @beats) + i
    invariant only_adds(old @beats, @beats, beats, start, latest + 1)
    invariant start - 1 <= latest < start + i * share
    invariant if i > 0 { start <= latest < end and @beats[latest] == beats[i - 1] }

    prove start + i * share + share <= end
    years = List.filled_by(share, offset => start + i * share + offset)
    free_years = years.filter(year => @beats[year] == :quiet)
    proof some_year_is_free(@beats, start + i * share, start + i * share + share)
    prove every year in start + i * share..start + i * share + share {
      years[year - start - i * share] == year
    }

    chosen = @dice.pick(free_years)
    @beats[chosen] = beat
    spec latest = chosen
  }

  proof beat_is_last(@beats, latest, end)
}
