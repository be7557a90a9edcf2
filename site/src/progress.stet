// What the reader has found out so far. It's kept in the browser, for each diary.
import json { Json }
import storage
import ./diary/cast { Possession }
import ./diary/diary { MomentNumber }
import ./hunt/pickups { Pickups }
import ./hunt/recovery { Dealing, Recovery }
import ./hunt/sites { Site }
import ./hunt/trail { Step }
import ./reading

data Notes { bookmarks: List<MomentNumber> = [], is_kettle_found: Bool = false }
Notes is Json

// Reading them whole comes first, so that stet goes on checking changes to the saved type.
fn read_notes(text: Str) -> Map<Int, Notes>? {
  json.decode_saved<Map<Int, Notes>>(text) catch _ { return salvage(text, Notes {}, keep_notes) }
}

fn read_recoveries(text: Str) -> Map<Int, Recovery>? {
  json.decode_saved<Map<Int, Recovery>>(text) catch _ {
    return salvage(text, Recovery {}, keep_recovery)
  }
}

fn read_pickups(text: Str) -> Map<Int, Pickups>? {
  json.decode_saved<Map<Int, Pickups>>(text) catch _ {
    return salvage(text, Pickups {}, keep_pickups)
  }
}

// Passes over each entry, field or item that can't be read, and keeps all the rest.
fn salvage<T: Copy + Owned>(text: Str, blank: T, keep: fn(edit T, json.Node)) -> Map<Int, T>? {
  options = json.Options { allow_duplicates: true, keep_deeper_raw: true }
  document = json.parse_with(json.make_strict(text, :null), options) catch _ { return none }
  var all = Map<Int, T>()
  for entry in try document.root().as_list() {
    seed = entry.item(0).decode<Int>() catch _ { continue }
    fields = entry.item(1)
    if fields.as_object() is not none { keep(edit all.get_or_insert(seed, blank), fields) }
  }

  all
}

fn keep_notes(edit kept: Notes, fields: json.Node) {
  if fields.at("is_kettle_found").as_bool() == true { kept.is_kettle_found = true }
  kept.bookmarks += readable<MomentNumber>(fields.at("bookmarks"))
}

fn keep_recovery(edit kept: Recovery, fields: json.Node) {
  kept.demanded += readable<Possession>(fields.at("demanded"))
  kept.fetched += readable<Possession>(fields.at("fetched"))
  for (thing, moment) in readable<(Possession, MomentNumber)>(fields.at("offers")) {
    kept.offers[thing] = moment
  }
}

fn keep_pickups(edit kept: Pickups, fields: json.Node) {
  kept.taken += readable<Possession>(fields.at("taken"))
}

fn readable<T: Json + Owned>(list: json.Node) -> List<T> {
  var items = List<T>()
  for item in list.as_list() else json.no_items {
    items.push(item.decode<T>() catch _ { continue })
  }

  items
}

// This is the one area that outlasts a crash.
live saved = storage.slot("notes", Map<Int, Notes>(), from_text: read_notes, area: :unsent)

// Earlier releases saved here. A diary's notes are carried over when they next change.
live saved_earlier = storage.slot("notes", Map<Int, Notes>(), from_text: read_notes)
live earlier_notes = @saved_earlier.value.get(reading.book.seed) else Notes {}

live notes = @saved.value.get(reading.book.seed) else @earlier_notes

// These are kept apart from the notes, where an earlier release in another tab would drop them.
live recoveries =
  storage.slot("recoveries", Map<Int, Recovery>(), from_text: read_recoveries, area: :unsent)

live since_tea = @recoveries.value.get(reading.book.seed) else Recovery {}

// These are kept apart from the recoveries, where they'd be taken to show that he has had his tea.
live saved_pickups =
  storage.slot("pickups", Map<Int, Pickups>(), from_text: read_pickups, area: :unsent)

live before_tea = @saved_pickups.value.get(reading.book.seed) else Pickups {}

pub live recovered = @before_tea.added_to(reading.book, @since_tea)

pub live bookmarks = @notes.bookmarks
pub live steps = trail.all_steps(reading.book)

// A recovery is only saved after tea, and losing the notes mustn't send its things away again.
pub live is_kettle_found = @notes.is_kettle_found
  or @earlier_notes.is_kettle_found
  or @since_tea != Recovery {}

pub live things_home = @before_tea.things_home(reading.book, @since_tea, @is_kettle_found)
pub live wanted = @recovered.wanted(reading.book)

// The possession whose trail is on show.
pub var followed = Possession.kettle
pub live followed_links = trail.links(trail.steps_of(@followed, @steps), @bookmarks)
pub live followed_demand = @since_tea.demand(reading.book, @followed)
pub live followed_offer = @since_tea.offer(reading.book, @followed)

pub fn follow(possession: Possession) { @followed = possession }

pub fn note_kettle_found() {
  (seed, earlier) = (reading.book.seed, @earlier_notes)
  @saved.change(all => all.get_or_insert(seed, earlier).is_kettle_found = true)
}

pub fn set_bookmark(step: Step, is_wanted: Bool) {
  (seed, earlier) = (reading.book.seed, @earlier_notes)
  @saved.change(all => {
    edit marked = all.get_or_insert(seed, earlier).bookmarks
    marked.retain(moment => moment != step.moment)
    if is_wanted { marked.push(step.moment) }
  })

  if is_wanted and not step.concerns(@followed) { follow(step.move.possession) }
}

// This is for the followed thing. None withdraws its offer.
pub fn set_offer(offer: MomentNumber?) {
  (book, thing) = (reading.book, @followed)
  @recoveries.change(all => all.get_or_insert(book.seed, Recovery {}).set_offer(book, thing, offer))
}

pub fn pick_up_at(site: Site) -> List<Possession> {
  (book, marked) = (reading.book, @bookmarks)

  // Most walks take nothing, and have nothing to save.
  if @before_tea.waiting_at(book, marked, site).is_empty() { return [] }
  @saved_pickups.change(all => all.get_or_insert(book.seed, Pickups {}).walk(book, marked, site))
}

pub fn deal_at(site: Site) -> List<Dealing> {
  (book, marked, early) = (reading.book, @bookmarks, @before_tea)
  @recoveries.change(all => {
    edit saved_recovery = all.get_or_insert(book.seed, Recovery {})
    saved_recovery = early.added_to(book, saved_recovery)
    saved_recovery.walk(book, marked, site)
  })
}
