// The rules of bringing everything home. They hold from any Recovery at all, even a damaged one.
// Nothing here runs, and `stet prove` proves it all.
import ../diary/calendar { Span, moments_a_day }
import ../diary/cast { Possession }
import ../diary/diary { Diary, MomentNumber }
import ../diary/laws
import ../diary/ledger { Good }
import ./demand { Demand, demand_for }
import ./fairness
import ./ownership { is_proved, missing_moves }
import ./recovery { Recovery, is_walk, left_at }
import ./sites { Site }
import ./trail { all_steps }

// Whoever has a thing on the last page has a price for it, and nothing else has one.
pub proof fn its_keeper_names_the_price(diary: Diary, thing: Possession) {
  claim match left_at(diary, thing) {
    :held_by(keeper) => demand_for(diary, thing)?.keeper == keeper
    else => demand_for(diary, thing) is none
  }

  if all_steps(diary).last_where(step => step.move.possession == thing) is some(last) {
    fairness.trails_end_where_things_are(diary, last)
  } else {
    fairness.unmoved_things_are_home(diary, thing)
  }
}

pub proof fn the_best_haul_can_be_offered(diary: Diary, asked: Demand) {
  claim asked.admits(diary, asked.best_haul(diary))

  spec haul = asked.best_haul(diary)
  ledger.every_decade_gains(
    diary.seed,
    asked.good(),
    asked.decade.start() / moments_a_day,
    asked.decade.end() / moments_a_day,
  )
  the_best_part_gains(diary, asked.good(), asked.decade, Span.around(haul, :year))
  the_best_part_gains(diary, asked.good(), Span.around(haul, :year), Span.around(haul, :month))
  the_best_part_gains(diary, asked.good(), Span.around(haul, :month), Span.around(haul, :day))
  the_best_part_gains(diary, asked.good(), Span.around(haul, :day), Span.around(haul, :moment))
  laws.a_moment_counts_its_event(diary, Span.around(haul, :moment), asked.good())
}

proof fn the_best_part_gains(diary: Diary, good: Good, whole: Span, best: Span) {
  require demand.is_best_of(diary, good, whole, best) and diary.tally(whole, good).gained > 0
  claim diary.tally(best, good).gained > 0

  laws.parts_add_up(diary, whole, good)
}

pub proof fn only_the_best_haul_will_do(diary: Diary, asked: Demand, offer: MomentNumber) {
  require asked.admits(diary, offer)
  claim (asked.fault_in(diary, offer) is none) == (offer == asked.best_haul(diary))

  the_best_haul_can_be_offered(diary, asked)
}

// A walk fetches a thing just if it's there, it's proved, and any keeper is offered the best haul.
pub proof fn it_takes_its_proof_and_its_price(
  diary: Diary,
  before: Recovery,
  after: Recovery,
  bookmarks: [MomentNumber],
  site: Site,
  thing: Possession,
) {
  require is_walk(diary, before, after, bookmarks, site)
  require not before.is_home(diary, thing) and left_at(diary, thing) is not :inside(_)
  claim after.is_home(diary, thing)
    == (left_at(diary, thing) == site.whereabouts()
      and is_proved(diary, bookmarks, thing)
      and if demand_for(diary, thing) is some(asked) {
        before.offers.get(thing) == asked.best_haul(diary)
      })

  prove is_proved(diary, bookmarks, thing) == (missing_moves(diary, bookmarks, thing) == 0)

  if demand_for(diary, thing) is some(asked) {
    the_best_haul_can_be_offered(diary, asked)
    if before.offer(diary, thing) is some(offer) { only_the_best_haul_will_do(diary, asked, offer) }
  }
}

// No price is named for a thing that isn't proved, and what's home stays home.
pub proof fn a_walk_does_no_harm(
  diary: Diary,
  before: Recovery,
  after: Recovery,
  bookmarks: [MomentNumber],
  site: Site,
  thing: Possession,
) {
  require is_walk(diary, before, after, bookmarks, site)
  claim if before.is_home(diary, thing) { after.is_home(diary, thing) }
  claim if not is_proved(diary, bookmarks, thing) {
    before.outcome(diary, bookmarks, thing) == :unproved(missing_moves(diary, bookmarks, thing))
      and after.demand(diary, thing) == before.demand(diary, thing)
  }
}

// Whatever has gone before, a walk to a proved thing either fetches it, or lets the reader offer
// the best haul. Then, by `it_takes_its_proof_and_its_price`, the next walk does.
pub proof fn any_thing_can_come_next(
  diary: Diary,
  before: Recovery,
  after: Recovery,
  bookmarks: [MomentNumber],
  site: Site,
  thing: Possession,
) {
  require is_walk(diary, before, after, bookmarks, site)
  require before.is_at(diary, thing, site) and is_proved(diary, bookmarks, thing)
  claim sites.all.has(site)
  claim after.is_home(diary, thing)
    or (demand_for(diary, thing) is some(asked)
      and after.can_offer(diary, thing, asked.best_haul(diary)))

  prove missing_moves(diary, bookmarks, thing) == 0

  if demand_for(diary, thing) is some(asked) { the_best_haul_can_be_offered(diary, asked) }
}

// The inner container comes with the outer, so he stops asking just when all eight are home.
pub proof fn he_asks_until_all_are_home(diary: Diary, now: Recovery) {
  claim (now.wanted(diary) is none) == every thing: Possession { now.is_home(diary, thing) }
  claim if now.wanted(diary) is some(thing) {
    any site: Site { now.is_at(diary, thing, site) }
  }

  claim if left_at(diary, :kettle) is :inside(inner) and left_at(diary, inner) is :inside(outer) {
    now.is_home(diary, inner) == now.is_home(diary, outer)
  }

  laws.the_kettle_is_well_hidden(diary)
}
