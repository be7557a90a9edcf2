// What the reader has found out so far. It's kept in the browser, for each diary.
import json { Json }
import storage
import ./diary/cast { Possession }
import ./diary/diary { MomentNumber }
import ./hunt/trail { Step }
import ./reading

data Notes { bookmarks: List<MomentNumber> = [], is_kettle_found: Bool = false }
Notes is Json

// Reading them whole comes first, so that stet goes on checking changes to the saved type.
fn read_notes(text: Str) -> Map<Int, Notes>? {
  json.decode_saved<Map<Int, Notes>>(text) catch _ { return salvage_notes(text) }
}

// Passes over each entry, field or bookmark that can't be read, and keeps all the rest.
fn salvage_notes(text: Str) -> Map<Int, Notes>? {
  options = json.Options { allow_duplicates: true, keep_deeper_raw: true }
  document = json.parse_with(json.make_strict(text, :null), options) catch _ { return none }
  var all = Map<Int, Notes>()
  for entry in try document.root().as_list() {
    seed = entry.item(0).decode<Int>() catch _ { continue }
    fields = entry.item(1)
    if fields.as_object() is none { continue }

    edit kept = all.get_or_insert(seed, Notes {})
    if fields.at("is_kettle_found").as_bool() == true { kept.is_kettle_found = true }
    for bookmark in fields.at("bookmarks").as_list() else json.no_items {
      kept.bookmarks.push(bookmark.decode<MomentNumber>() catch _ { continue })
    }
  }

  all
}

// This is the one area that outlasts a crash.
live saved = storage.slot("notes", Map<Int, Notes>(), from_text: read_notes, area: :unsent)

// Earlier releases saved here. A diary's notes are carried over when they next change.
live saved_earlier = storage.slot("notes", Map<Int, Notes>(), from_text: read_notes)
live earlier_notes = @saved_earlier.value.get(reading.book.seed) else Notes {}

live notes = @saved.value.get(reading.book.seed) else @earlier_notes

pub live bookmarks = @notes.bookmarks
pub live is_kettle_found = @notes.is_kettle_found or @earlier_notes.is_kettle_found
pub live steps = trail.all_steps(reading.book)

// The possession whose trail is on show.
pub var followed = Possession.kettle
pub live followed_links = trail.links(trail.steps_of(@followed, @steps), @bookmarks)

pub fn follow(possession: Possession) { @followed = possession }

pub fn note_kettle_found() {
  (seed, earlier) = (reading.book.seed, @earlier_notes)
  @saved.change(all => all.get_or_insert(seed, earlier).is_kettle_found = true)
}

pub fn set_bookmark(step: Step, is_wanted: Bool) {
  (seed, earlier) = (reading.book.seed, @earlier_notes)
  @saved.change(all => {
    edit marked = all.get_or_insert(seed, earlier).bookmarks
    marked.retain(moment => moment != step.moment)
    if is_wanted { marked.push(step.moment) }
  })

  if is_wanted and not step.concerns(@followed) { follow(step.move.possession) }
}
