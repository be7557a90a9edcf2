// How the hunt stands in the open diary. It's all worked out from saves.stet, and changed there.
import ./hunt/trail
import ./reading
import ./saves

live seed = reading.book.seed

pub live steps = trail.all_steps(reading.book)
pub live bookmarks = saves.bookmarks(@seed)
pub live is_kettle_found = saves.is_kettle_found(@seed)
pub live pickups = saves.before_tea(@seed)

// This counts the pickups among the things that he has fetched.
pub live recovery = @pickups.added_to(reading.book, saves.since_tea(@seed))

// Until tea, this has only what he has picked up.
pub live things_home = if @is_kettle_found {
  @recovery.things_home(reading.book)
} else {
  @pickups.things(reading.book)
}

pub live wanted = @recovery.wanted(reading.book)
