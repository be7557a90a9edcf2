// What he picks up in wild places while he's still hunting for the kettle.
import json { Json }
import ../diary/cast { Possession }
import ../diary/diary { Diary, MomentNumber }
import ./ownership { missing_moves }
import ./recovery { Recovery, left_at }
import ./sites { Site }

// This may have been read from damaged notes, so ask `has` and not the list.
pub data Pickups { taken: List<Possession> = [] }

Pickups is Json

// Only the kettle's containers have anything in them. He leaves the outer one where it lies, or the
// kettle would no longer be at the end of its trail.
fn can_be_picked_up(diary: Diary, thing: Possession) -> Bool {
  left_at(diary, thing) is :lost(_)
    and not Possession.all.any(it => left_at(diary, it) == :inside(thing))
}

pub fn Pickups.has(self, diary: Diary, thing: Possession) -> Bool {
  @taken.has(thing) and can_be_picked_up(diary, thing)
}

// What he would take from the site, in the tabs' order.
pub fn Pickups.waiting_at(
  self,
  diary: Diary,
  bookmarks: [MomentNumber],
  site: Site,
) -> List<Possession> {
  Possession.all.filter(thing => {
    sites.of(left_at(diary, thing)) == site
      and can_be_picked_up(diary, thing)
      and not @taken.has(thing)
      and missing_moves(diary, bookmarks, thing) == 0
  })
}

pub fn Pickups.walk(
  edit self,
  diary: Diary,
  bookmarks: [MomentNumber],
  site: Site,
) -> List<Possession> {
  things = @waiting_at(diary, bookmarks, site)
  @taken += things
  things
}

// After tea, a thing that he picked up counts like any other that he fetched.
pub fn Pickups.added_to(self, diary: Diary, take since_tea: Recovery) -> Recovery {
  early = Possession.all.filter(thing => @has(diary, thing) and not since_tea.fetched.has(thing))
  Recovery { ..since_tea, fetched: early + since_tea.fetched }
}

// Until tea, this has only what he has picked up.
pub fn Pickups.things_home(
  self,
  diary: Diary,
  since_tea: Recovery,
  is_kettle_found: Bool,
) -> List<Possession> {
  recovered = @added_to(diary, since_tea)
  Possession.all.filter(thing => {
    if is_kettle_found { recovered.is_home(diary, thing) } else { @has(diary, thing) }
  })
}
