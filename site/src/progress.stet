// What the reader has found out so far. It's kept in the browser, for each diary.
import json { Json }
import storage
import ./address
import ./diary/cast { Possession }
import ./diary/diary { MomentNumber }
import ./hunt/pickups { Pickups }
import ./hunt/recovery { Dealing, Recovery }
import ./hunt/sites { Site }
import ./hunt/trail { Step }
import ./hunt/wins { Prize, Win }
import ./reading
import ./salvage

pub data Notes { bookmarks: List<MomentNumber> = [], is_kettle_found: Bool = false }
Notes is Json

// A walk saves only here. A slot won't do, since two tabs that save one at once lose a change. Nor
// will a slot for each win, since they're all copied together against a crash.
live saved_wins = storage.records<Win>("wins")

live prizes = @saved_wins.all.values().filter_map(win => {
  if win.seed == reading.book.seed { win.prize } else { none }
})

pub live is_loading = @saved_wins.is_loading

// The slots have the reader's own bookmarks and offers, and what was won in earlier releases. This
// is the one area that outlasts a crash.
live saved = storage.slot("notes", Map<Int, Notes>(), from_text: salvage.read<Notes>, area: :unsent)

// Earlier releases saved here. A diary's notes are carried over when they next change.
live saved_earlier = storage.slot("notes", Map<Int, Notes>(), from_text: salvage.read<Notes>)
live earlier_notes = @saved_earlier.value.get(reading.book.seed) else Notes {}

live notes = @saved.value.get(reading.book.seed) else @earlier_notes

// These are kept apart from the notes, where an earlier release in another tab would drop them.
live recoveries =
  storage.slot("recoveries", Map<Int, Recovery>(), from_text: salvage.read<Recovery>, area: :unsent)

live since_tea =
  wins.recovery_from(@prizes, @recoveries.value.get(reading.book.seed) else Recovery {})

live earlier_pickups =
  storage.slot("pickups", Map<Int, Pickups>(), from_text: salvage.read<Pickups>, area: :unsent)

live before_tea =
  wins.pickups_from(@prizes, @earlier_pickups.value.get(reading.book.seed) else Pickups {})

pub live recovered = @before_tea.added_to(reading.book, @since_tea)

pub live bookmarks = @notes.bookmarks
pub live steps = trail.all_steps(reading.book)

// A recovery is only saved after tea, and losing the notes mustn't send its things away again.
pub live is_kettle_found = @prizes.has(:kettle)
  or @notes.is_kettle_found
  or @earlier_notes.is_kettle_found
  or @since_tea != Recovery {}

pub live things_home = @before_tea.things_home(reading.book, @since_tea, @is_kettle_found)
pub live wanted = @recovered.wanted(reading.book)

fn keep(won: [Prize]) {
  for prize in won {
    if @prizes.has(prize) { continue }
    win = Win { seed: reading.book.seed, prize }
    @saved_wins.set(win.key(), win)
  }
}

pub fn note_kettle_found() { keep([:kettle]) }

pub fn set_bookmark(step: Step, is_wanted: Bool) {
  (seed, earlier) = (reading.book.seed, @earlier_notes)
  @saved.change(all => {
    edit marked = all.get_or_insert(seed, earlier).bookmarks
    marked.retain(moment => moment != step.moment)
    if is_wanted { marked.push(step.moment) }
  })
}

// None withdraws the offer.
pub fn set_offer(thing: Possession, offer: MomentNumber?) {
  (book, won) = (reading.book, @prizes)
  @recoveries.change(all => {
    edit saved_recovery = all.get_or_insert(book.seed, Recovery {})
    saved_recovery = wins.recovery_from(won, saved_recovery)
    saved_recovery.set_offer(book, thing, offer)
  })
}

pub fn pick_up_at(site: Site) -> List<Possession> {
  var after = copy @before_tea
  taken = after.walk(reading.book, @bookmarks, site)
  keep(taken.map(thing => Prize.pickup(thing)))
  taken
}

pub fn deal_at(site: Site) -> List<Dealing> {
  var after = copy @recovered
  dealt = after.walk(reading.book, @bookmarks, site)
  keep(wins.prizes_in(after))
  dealt
}
