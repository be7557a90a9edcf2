// What the reader has found out so far. It's kept in the browser, for each diary.
import json { Json }
import storage
import ./diary/cast { Possession }
import ./diary/diary { MomentNumber }
import ./hunt/trail { Step }
import ./reading

data Notes { bookmarks: List<MomentNumber> = [], is_kettle_found: Bool = false }
Notes is Json

// This is the one area that outlasts a crash.
live saved = storage.slot("notes", Map<Int, Notes>(), area: :unsent)

// Earlier releases saved here. A diary's notes are carried over when they next change.
live saved_earlier = storage.slot("notes", Map<Int, Notes>())
live earlier_notes = @saved_earlier.value.get(reading.book.seed) else Notes {}

live notes = @saved.value.get(reading.book.seed) else @earlier_notes

pub live bookmarks = @notes.bookmarks
pub live is_kettle_found = @notes.is_kettle_found
pub live steps = trail.all_steps(reading.book)

// The possession whose trail is on show.
pub var followed = Possession.kettle
pub live followed_links = trail.links(trail.steps_of(@followed, @steps), @bookmarks)

pub fn follow(possession: Possession) { @followed = possession }

pub fn note_kettle_found() {
  (seed, earlier) = (reading.book.seed, @earlier_notes)
  @saved.change(all => all.get_or_insert(seed, earlier).is_kettle_found = true)
}

pub fn set_bookmark(step: Step, is_wanted: Bool) {
  (seed, earlier) = (reading.book.seed, @earlier_notes)
  @saved.change(all => {
    edit marked = all.get_or_insert(seed, earlier).bookmarks
    marked.retain(moment => moment != step.moment)
    if is_wanted { marked.push(step.moment) }
  })

  if is_wanted and not step.concerns(@followed) { follow(step.move.possession) }
}
