// Bringing the rest of his things home. All of this comes after the diary's last page, and after
// the kettle has been found.
import json { Json }
import ../diary/calendar { Level, moment_count }
import ../diary/cast { Possession }
import ../diary/diary { Diary, MomentNumber }
import ../diary/lore { Whereabouts }
import ./demand { Demand, demand_for }
import ./ownership { missing_moves }
import ./sites { Site }

// This may have been read from damaged text, so nothing relies on its lists making sense.
pub data Recovery {
  demanded: List<Possession> = [],
  offers: Map<Possession, MomentNumber> = Map(),
  // These are in the order that he fetched them.
  fetched: List<Possession> = [],
}

Recovery is Json

// Where the diary's last page left the thing.
pub fn left_at(diary: Diary, thing: Possession) -> Whereabouts {
  diary.lore(moment_count).whereabouts(thing)
}

pub fn Recovery.is_home(self, diary: Diary, thing: Possession) -> Bool {
  match left_at(diary, thing) {
    :home => true
    :inside(container) => thing == :kettle or @fetched.has(container)
    :held_by(_) | :lost(_) => @fetched.has(thing)
  }
}

pub fn Recovery.things_home(self, diary: Diary) -> List<Possession> {
  Possession.all.filter(thing => @is_home(diary, thing))
}

// Whether the thing is still to be fetched, and is in the open at this site.
pub fn Recovery.is_at(self, diary: Diary, thing: Possession, site: Site) -> Bool {
  not @is_home(diary, thing) and sites.of(left_at(diary, thing)) == site
}

// The thing that he asks for next.
pub fn Recovery.wanted(self, diary: Diary) -> Possession? {
  Possession.all.first_where(it => not @is_home(diary, it) and left_at(diary, it) is not :inside(_))
}

// A demand stands from when it's made until the thing is home.
pub fn Recovery.demand(self, diary: Diary, thing: Possession) -> Demand? {
  // An offer shows that there was a demand, even if the demand itself was lost.
  was_made = @demanded.has(thing) or @offers.has(thing)
  if was_made and not @fetched.has(thing) { demand_for(diary, thing) } else { none }
}

pub fn Recovery.can_offer(self, diary: Diary, thing: Possession, moment: MomentNumber) -> Bool {
  @demand(diary, thing) is some(it) and it.admits(diary, moment)
}

pub fn Recovery.offer(self, diary: Diary, thing: Possession) -> MomentNumber? {
  moment = try @offers.get(thing)
  if @can_offer(diary, thing, moment) { moment } else { none }
}

// None withdraws the offer.
pub fn Recovery.set_offer(edit self, diary: Diary, thing: Possession, offer: MomentNumber?) {
  claim if old @demand(diary, thing) is none {
    identical(self, old self)
  } else {
    @offers.get(thing) == offer
  }

  claim @fetched == old @fetched and every other: Possession {
    other == thing or @offers.get(other) == old @offers.get(other)
  }

  if @demand(diary, thing) is none { return }
  @note_demand(thing)
  if offer is some(moment) { @offers[thing] = moment } else { _ = @offers.swap_remove(thing) }
}

fn Recovery.note_demand(edit self, thing: Possession) {
  if not @demanded.has(thing) { @demanded.push(thing) }
}

pub type Outcome =
  | unproved(missing_moves: Size)
  | fetched_free
  | demanded(Demand)
  | refused(demand: Demand, fault: Level)
  | paid_for(Demand)

pub fn Outcome.brings_home(self) -> Bool { self is :fetched_free | :paid_for(_) }

// What comes of going for a thing that's away.
pub fn Recovery.outcome(
  self,
  diary: Diary,
  bookmarks: [MomentNumber],
  thing: Possession,
) -> Outcome {
  claim never panics except ["deep recursion"]
  claim terminates

  missing = missing_moves(diary, bookmarks, thing)
  if missing > 0 { return :unproved(missing) }
  asked = demand_for(diary, thing) else return :fetched_free
  offered = @offer(diary, thing) else return :demanded(asked)
  if asked.fault_in(diary, offered) is some(fault) {
    :refused(asked, fault)
  } else {
    :paid_for(asked)
  }
}

pub data Dealing { thing: Possession, outcome: Outcome }

// Whether `after` is what a walk to the site makes of `before`.
pub spec fn is_walk(
  diary: Diary,
  before: Recovery,
  after: Recovery,
  bookmarks: [MomentNumber],
  site: Site,
) -> Bool {
  every thing: Possession {
    after.offers.get(thing) == before.offers.get(thing)
      and after.fetched.has(thing)
        == (before.fetched.has(thing)
          or (before.is_at(diary, thing, site)
            and before.outcome(diary, bookmarks, thing).brings_home()))
      and after.demanded.has(thing)
        == (before.demanded.has(thing)
          or (before.is_at(diary, thing, site)
            and before.outcome(diary, bookmarks, thing) is :demanded(_)))
  }
}

// He deals with each thing that's at the site, in the tabs' order.
fn Recovery.dealings_at(
  self,
  diary: Diary,
  bookmarks: [MomentNumber],
  site: Site,
) -> List<Dealing> {
  claim result.map(it => it.thing) == Possession.all.filter(it => @is_at(diary, it, site))
  claim every it in result {
    @is_at(diary, it.thing, site) and it.outcome == @outcome(diary, bookmarks, it.thing)
  }

  claim every thing: Possession {
    if @is_at(diary, thing, site) {
      any it in result { it.thing == thing }
    }
  }

  Possession.all
    .filter(thing => @is_at(diary, thing, site))
    .map(thing => Dealing { thing, outcome: @outcome(diary, bookmarks, thing) })
}

fn Recovery.settle(edit self, dealings: [Dealing]) {
  claim @offers == old @offers
  claim @fetched
    == old @fetched + dealings.filter(it => it.outcome.brings_home()).map(it => it.thing)
  claim every thing: Possession {
    @fetched.has(thing)
      == (old @fetched.has(thing)
        or any it in dealings { it.thing == thing and it.outcome.brings_home() })
  }

  claim every thing: Possession {
    @demanded.has(thing)
      == (old @demanded.has(thing)
        or any it in dealings { it.thing == thing and it.outcome is :demanded(_) })
  }

  for dealing in dealings {
    match dealing.outcome {
      :fetched_free | :paid_for(_) => @fetched.push(dealing.thing)
      :demanded(_) => @note_demand(dealing.thing)
      :unproved(_) | :refused(_, _) => {}
    }
  }
}

pub fn Recovery.walk(
  edit self,
  diary: Diary,
  bookmarks: [MomentNumber],
  site: Site,
) -> List<Dealing> {
  claim result == old @dealings_at(diary, bookmarks, site)
  claim is_walk(diary, old self, self, bookmarks, site)

  // He pays in the order that he tells of.
  claim @fetched == old @fetched + result.filter(it => it.outcome.brings_home()).map(it => it.thing)

  dealings = @dealings_at(diary, bookmarks, site)
  @settle(dealings)
  dealings
}
