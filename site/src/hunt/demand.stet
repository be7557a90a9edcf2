// What a neighbor wants for keeping one of the giant's things, and how an offer is judged.
import ../diary/calendar { Level, Span }
import ../diary/cast { Neighbor, Possession }
import ../diary/diary { Diary, MomentNumber }
import ../diary/ledger { Amount, Good }
import ./search { is_last_move }
import ./trail { all_steps }

// The keeper wants his best haul of the decade.
pub data Demand { keeper: Neighbor, decade: Span } where decade.level == :decade

// There's none unless the thing's last move was to a neighbor.
pub fn demand_for(diary: Diary, thing: Possession) -> Demand? {
  claim if result is some(asked) {
    any step in all_steps(diary) {
      is_last_move(all_steps(diary), step)
        and step.move.possession == thing
        and step.move.to == :held_by(asked.keeper)
        and asked.decade.start() <= step.moment < asked.decade.end()
    }
  }

  last = try all_steps(diary).last_where(step => step.move.possession == thing)
  :held_by(keeper) = last.move.to else return none
  Demand { keeper, decade: Span.around(last.moment, :decade) }
}

pub fn Demand.good(self) -> Good {
  match @keeper {
    :dragon => :sheep
    :abbess => :cheese
    :ogg | :witch => :turnip
    :ferryman => :ale
    :troll => :boulder
  }
}

// Whether this moment can be offered.
pub fn Demand.admits(self, diary: Diary, moment: MomentNumber) -> Bool {
  @decade.start() <= moment < @decade.end() and diary.event(moment).gained(@good()) > 0
}

// Whether no part of the whole gained more than this one, and no earlier part as much.
pub spec fn is_best_of(diary: Diary, good: Good, whole: Span, best: Span) -> Bool {
  any position, part in whole.parts() {
    part == best and every other, rival in whole.parts() {
      if other < position {
        diary.tally(rival, good).gained < diary.tally(best, good).gained
      } else {
        diary.tally(rival, good).gained <= diary.tally(best, good).gained
      }
    }
  }
}

fn best_part(diary: Diary, good: Good, whole: Span) -> Span {
  require whole.level != :moment
  claim is_best_of(diary, good, whole, result)
  claim whole.level.finer() == result.level and whole.contains(result)
  claim never panics except ["deep recursion"]
  claim terminates

  whole.parts().min_by(part => -diary.tally(part, good).gained) else panic("a span has no parts")
}

pub fn Demand.best_haul(self, diary: Diary) -> MomentNumber {
  spec year = Span.around(result, :year)
  spec month = Span.around(result, :month)
  spec day = Span.around(result, :day)
  claim is_best_of(diary, @good(), @decade, year)
  claim is_best_of(diary, @good(), year, month)
  claim is_best_of(diary, @good(), month, day)
  claim is_best_of(diary, @good(), day, Span.around(result, :moment))
  claim never panics except ["deep recursion"]
  claim terminates

  best_year = best_part(diary, @good(), @decade)
  best_month = best_part(diary, @good(), best_year)
  best_day = best_part(diary, @good(), best_month)
  haul = best_part(diary, @good(), best_day)

  // The moment is in each of the spans that led to it.
  prove Span.around(haul.index, :moment) == haul and Span.around(haul.index, :day) == best_day

  // That goes for the month and the year too.
  prove Span.around(haul.index, :month) == best_month
    and Span.around(haul.index, :year) == best_year
  haul.index
}

pub fn Demand.price(self, diary: Diary) -> Amount { diary.event(@best_haul(diary)).gained(@good()) }

// The first thing that's wrong with an offer. A day gains a good in one moment only, so an offer
// that's admitted can't have just its hour wrong.
pub fn Demand.fault_in(self, diary: Diary, offer: MomentNumber) -> Level? {
  spec right = @best_haul(diary)
  claim (result == :year) == (offer / 2520 != right / 2520)
  claim (result == :month) == (offer / 2520 == right / 2520 and offer / 210 != right / 210)
  claim (result == :day) == (offer / 210 == right / 210 and offer / 7 != right / 7)
  claim (result is none) == (offer / 7 == right / 7)

  haul = @best_haul(diary)
  [Level.year, :month, :day].first_where(it => Span.around(offer, it) != Span.around(haul, it))
}
