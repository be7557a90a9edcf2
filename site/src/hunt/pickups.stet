// What he picks up in wild places while he's still hunting for the kettle.
import json { Json }
import ../diary/calendar { moment_count }
import ../diary/cast { Possession }
import ../diary/diary { Diary, MomentNumber }
import ../diary/laws
import ../diary/ledger { Good }
import ./fairness { is_within }
import ./homecoming
import ./ownership { is_proved, missing_moves }
import ./payments
import ./recovery { Recovery, left_at }
import ./search { look }
import ./sites { Site }
import ./trail { all_steps }

// This may have been read from damaged text, so ask `has` and not the list.
pub data Pickups { taken: List<Possession> = [] }

Pickups is Json

// Only the kettle's containers have anything in them. He leaves the outer one where it lies, or the
// kettle would no longer be at the end of its trail.
fn can_be_picked_up(diary: Diary, thing: Possession) -> Bool {
  left_at(diary, thing) is :lost(_)
    and not Possession.all.any(it => left_at(diary, it) == :inside(thing))
}

pub fn Pickups.has(self, diary: Diary, thing: Possession) -> Bool {
  @taken.has(thing) and can_be_picked_up(diary, thing)
}

pub fn Pickups.things(self, diary: Diary) -> List<Possession> {
  Possession.all.filter(thing => @has(diary, thing))
}

// What he would take from the site, in the tabs' order.
fn Pickups.waiting_at(
  self,
  diary: Diary,
  bookmarks: [MomentNumber],
  site: Site,
) -> List<Possession> {
  Possession.all.filter(thing => {
    sites.of(left_at(diary, thing)) == site
      and can_be_picked_up(diary, thing)
      and not @taken.has(thing)
      and missing_moves(diary, bookmarks, thing) == 0
  })
}

pub fn Pickups.walk(
  edit self,
  diary: Diary,
  bookmarks: [MomentNumber],
  site: Site,
) -> List<Possession> {
  // He takes just what's lying in this wild place, is proved, and hasn't got the kettle in it. What
  // he had before, he keeps.
  claim every thing: Possession {
    @has(diary, thing)
      == (old @has(diary, thing)
        or (site is :wild(_)
          and left_at(diary, thing) == site.whereabouts()
          and is_proved(diary, bookmarks, thing)
          and not is_within(diary.lore(moment_count), :kettle, thing)))
  }

  claim result == Possession.all.filter(it => @has(diary, it) and not old @has(diary, it))

  prove every thing: Possession {
    can_be_picked_up(diary, thing)
      == (left_at(diary, thing) is :lost(_)
        and not is_within(diary.lore(moment_count), :kettle, thing))
  } by {
    only_the_kettles_containers_are_left(diary, thing)
  }

  prove every thing: Possession {
    is_proved(diary, bookmarks, thing) == (missing_moves(diary, bookmarks, thing) == 0)
  }

  things = @waiting_at(diary, bookmarks, site)
  @taken += things
  things
}

// What he knows for his at the site, and has to leave there until after tea.
pub fn left_until_tea(diary: Diary, bookmarks: [MomentNumber], site: Site) -> List<Possession> {
  claim every thing: Possession {
    result.has(thing)
      == (site is :wild(_)
        and left_at(diary, thing) == site.whereabouts()
        and is_proved(diary, bookmarks, thing)
        and is_within(diary.lore(moment_count), :kettle, thing))
  } by {
    only_the_kettles_containers_are_left(diary, thing)
  }

  Possession.all.filter(thing => {
    site is :wild(_)
      and sites.of(left_at(diary, thing)) == site
      and not can_be_picked_up(diary, thing)
      and missing_moves(diary, bookmarks, thing) == 0
  })
}

// After tea, a thing that he picked up counts like any other that he fetched.
pub fn Pickups.added_to(self, diary: Diary, take since_tea: Recovery) -> Recovery {
  early = Possession.all.filter(thing => @has(diary, thing) and not since_tea.fetched.has(thing))
  Recovery { ..since_tea, fetched: early + since_tea.fetched }
}

proof fn only_the_kettles_containers_are_left(diary: Diary, thing: Possession) {
  claim can_be_picked_up(diary, thing)
    == (left_at(diary, thing) is :lost(_)
      and not is_within(diary.lore(moment_count), :kettle, thing))

  laws.the_kettle_is_well_hidden(diary)
}

// Whatever has been saved or bookmarked, before tea or after, he sees it at home and nowhere else.
pub proof fn a_pickup_is_home_for_good(
  diary: Diary,
  pickups: Pickups,
  since_tea: Recovery,
  is_kettle_found: Bool,
  bookmarks: [MomentNumber],
  site: Site,
  thing: Possession,
) {
  spec home = if is_kettle_found {
    pickups.added_to(diary, since_tea).things_home(diary)
  } else {
    pickups.things(diary)
  }

  require pickups.has(diary, thing)

  claim home.has(thing)
  claim match look(diary.lore(moment_count), all_steps(diary), bookmarks, site, home: home) {
    :only(seen) | :sights(seen) => seen.has(thing) == (site == :home)
    :kettle => site != :home
  }
}

// Nothing that he picks up holds the kettle, so he finds that just when he would have anyway.
pub proof fn pickups_leave_the_hunt_alone(
  diary: Diary,
  pickups: Pickups,
  bookmarks: [MomentNumber],
  site: Site,
) {
  spec today = diary.lore(moment_count)
  spec home = pickups.things(diary)

  claim every thing: Possession {
    if home.has(thing) { not is_within(today, :kettle, thing) }
  }

  claim (look(today, all_steps(diary), bookmarks, site, home: home) == :kettle)
    == (look(today, all_steps(diary), bookmarks, site) == :kettle)
}

// After tea he doesn't ask for a pickup, and it costs nothing and brings nothing else home.
pub proof fn a_pickup_counts_as_fetched(
  diary: Diary,
  pickups: Pickups,
  since_tea: Recovery,
  thing: Possession,
  good: Good,
) {
  spec recovered = pickups.added_to(diary, since_tea)

  claim recovered.is_home(diary, thing)
    == (since_tea.is_home(diary, thing) or pickups.has(diary, thing))
  claim if pickups.has(diary, thing) {
    recovered.wanted(diary) != thing and payments.paid(diary, recovered.fetched, thing, good) == 0
  }

  claim payments.left(diary, recovered.fetched, good)
    == payments.left(diary, since_tea.fetched, good)

  prove every it: Possession {
    recovered.fetched.has(it) == (since_tea.fetched.has(it) or pickups.has(diary, it))
  }

  // Nobody keeps a thing that's in a wild place, so nobody has a price for it.
  prove every it: Possession {
    if pickups.has(diary, it) { payments.price(diary, it, good) == 0 }
  } by {
    homecoming.its_keeper_names_the_price(diary, it)
  }

  payments.free_things_leave_the_store_alone(diary, recovered.fetched, since_tea.fetched, good)
}
