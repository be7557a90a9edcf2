// The facts of the diary. Each is worked out when it's asked for, from the seed and the time alone.
import ./calendar { Level, Span, Time, days_a_year, moment_count, moments_a_day, year_count }
import ./dice { Dice, Seed }
import ./event { Event, Lot, amount_in }
import ./ledger { Account, Good }
import ./lore { Lore, Turn }
import ./plot { Plot }
import ./routine { Routine }

pub type Diary { pub readonly seed: Seed, plot: Plot }

pub fn Diary.new(seed: Seed) -> Diary {
  claim never panics
  claim terminates

  Diary { seed, plot: Plot(seed) }
}

// A moment is numbered by the time at which it starts.
pub type MomentNumber = Int where 0 <= it < moment_count

type Year = Int where 0 <= it < year_count

fn year_of(moment: MomentNumber) -> Year { moment / Level.year.length }

// All that he had gained and lost of a good by this time.
pub fn Diary.account(self, good: Good, time: Time) -> Account {
  (day, hour) = (time / moments_a_day, time % moments_a_day)
  morning = ledger.account_on(@seed, good, day)
  if hour == 0 { return morning }
  night = ledger.account_on(@seed, good, day + 1)
  routine = Routine(@seed, day)
  proof ledger.totals_only_grow(@seed, good, day, day + 1)
  Account {
    gained: if routine.gain_hour(good) < hour { night.gained } else { morning.gained },
    lost: if routine.loss_hour(good) < hour { night.lost } else { morning.lost },
  }
}

// What he knew at this time, and where his possessions were.
pub fn Diary.lore(self, time: Time) -> Lore {
  claim never panics
  claim terminates

  year = year_of(min(time, moment_count - 1))
  chapter = @plot.chapters[year]
  if time <= @turning_moment(year) { chapter.opening } else { chapter.closing() }
}

// A year's turn comes in the moment that its day keeps free of chores.
fn Diary.turning_moment(self, year: Year) -> MomentNumber {
  claim year_of(result) == year
  claim result % moments_a_day == Routine(@seed, result / moments_a_day).free_hour

  day = year * days_a_year + @plot.chapters[year].day
  day * moments_a_day + Routine(@seed, day).free_hour
}

fn Diary.turn_at(self, moment: MomentNumber) -> Turn? {
  year = year_of(moment)
  if moment == @turning_moment(year) { @plot.chapters[year].turn } else { none }
}

pub fn Diary.event(self, moment: MomentNumber) -> Event {
  claim never panics except ["deep recursion"]
  claim terminates

  // He only uses what he has at hand, and only deals with the people and places that he knows.
  claim result.suits(@lore(moment))

  // The event accounts for all that came and went in its moment.
  claim every it: Good { result.gained(it) == amount_in(@gain_at(moment), it) }
  claim every it: Good { result.lost(it) == amount_in(@loss_at(moment), it) }

  if @turn_at(moment) is some(turn) { return :turn(turn) }
  var dice = Dice(@seed, :event, 0, moment)
  event.explain(edit dice, @lore(moment), @gain_at(moment), @loss_at(moment))
}

fn Diary.gain_at(self, moment: MomentNumber) -> Lot? {
  claim every it: Good {
    amount_in(result, it) == @account(it, moment + 1).gained - @account(it, moment).gained
  }

  good = try Routine(@seed, moment / moments_a_day).good_gained_at(moment % moments_a_day)
  lot_of(good, @account(good, moment + 1).gained - @account(good, moment).gained)
}

fn Diary.loss_at(self, moment: MomentNumber) -> Lot? {
  claim every it: Good {
    amount_in(result, it) == @account(it, moment + 1).lost - @account(it, moment).lost
  }

  good = try Routine(@seed, moment / moments_a_day).good_lost_at(moment % moments_a_day)
  lot_of(good, @account(good, moment + 1).lost - @account(good, moment).lost)
}

fn lot_of(good: Good, amount: Int) -> Lot? {
  if amount > 0 { Lot { good, amount } } else { none }
}

// What a passage says was gained and lost of one good.
pub data Tally { gained: Int, lost: Int }

pub fn Diary.tally(self, span: Span, good: Good) -> Tally {
  (opening, closing) = (@account(good, span.start()), @account(good, span.end()))
  Tally { gained: closing.gained - opening.gained, lost: closing.lost - opening.lost }
}

pub data TurningPoint { moment: MomentNumber, turn: Turn }

// The turns that come during a span, in order.
pub fn Diary.turning_points(self, span: Span) -> List<TurningPoint> {
  claim every point: TurningPoint {
    result.has(point)
      == (span.start() <= point.moment < span.end() and @turn_at(point.moment) == point.turn)
  }

  claim every later in 0..result.size {
    every earlier in 0..later { result[earlier].moment < result[later].moment }
  }

  var points = List<TurningPoint>()
  for year in year_of(span.start())..=year_of(span.end() - 1) {
    invariant every point: TurningPoint {
      points.has(point)
        == (span.start() <= point.moment < span.end()
          and year_of(point.moment) < year
          and @turn_at(point.moment) == point.turn)
    }

    turn = @plot.chapters[year].turn else continue
    moment = @turning_moment(year)
    if span.start() <= moment < span.end() { points.push(TurningPoint { moment, turn }) }
  }

  points
}
