import json
import test_tabs { BoundingBox, BrowserTab, css, open_tab, role, wait }
import ./diary/calendar { Span }
import ./diary/cast { Possession }
import ./diary/diary { Diary, MomentNumber }
import ./diary/dice { Seed }
import ./hunt/trail
import ./hunt/wins { Prize, Win }

// A few frames a second are enough to see where a zoom ends, and far quicker to draw.
pub fn open_diary(address: Str = "/") -> BrowserTab {
  tab = open_tab(address)
  tab.set_frame_rate(2)
  tab
}

// A part of the entry that has this reference.
pub fn in_entry(reference: Str, part: Str) -> Text { css("[data-at='{reference}'] {part}") }

// Clicks, and waits for the zoom to end.
pub fn go(tab: BrowserTab, target: Str) {
  tab.click(target)
  wait(4s)
}

pub fn crumbs(tab: BrowserTab) -> Text { tab.texts(css(".crumbs button")).join(" > ") }

// Bookmarks the move that happens on the day that has this reference.
pub fn bookmark(tab: BrowserTab, day: Str, seed: Seed = 1) {
  tab.visit("/?diary={seed}&at={day}")
  tab.click("Bookmark")
}

pub const paper_target = css("#paper")

// Leaves the paper sliding up.
pub fn flick(tab: BrowserTab) {
  tab.finger_down(paper_target, 300.0, 500.0)
  for y in [480.0, 460.0] {
    wait(16ms)
    tab.finger_move(paper_target, 300.0, y)
  }

  tab.finger_up()
}

pub fn span_at(reference: Str) -> Span {
  Span.from_reference(reference) else panic("no such passage")
}

pub fn moment_at(reference: Str) -> MomentNumber { span_at(reference).start() }

pub fn every_move(seed: Seed) -> List<MomentNumber> {
  trail.all_steps(Diary(seed)).map(step => step.moment)
}

// The moments of the moves that happen on these days.
pub fn moves_on(seed: Seed, days: [Str]) -> List<MomentNumber> {
  moments = every_move(seed)
  days.map(day => {
    moments.first_where(it => Span.around(it, :day).reference() == day) else panic("nothing moved")
  })
}

// Opens a moment with the thing's trail on show, and returns where its Offer button would be.
pub fn turn_to(tab: BrowserTab, thing: Str, moment: Str, seed: Seed = 1) -> Text {
  tab.visit("/?diary={seed}&at={moment}")
  tab.click(role(:tab, thing))
  expect tab.is_visible(in_entry(moment, ".sentence"))
  in_entry(moment, ".offer")
}

pub fn offer(tab: BrowserTab, thing: Str, moment: Str, seed: Seed = 1) {
  tab.click(turn_to(tab, thing, moment, seed: seed))
}

pub fn offer_shown(tab: BrowserTab) -> Text { tab.texts(css(".offered")).join("") }

// A phone shows the book or the map, and a wider window shows both already.
pub fn show_map(tab: BrowserTab, width: Int) {
  if width < 760 { tab.click("Map and bookmarks") }
}

pub fn speech(tab: BrowserTab) -> Text { tab.texts(css(".speech")).join("") }

pub fn report_from(tab: BrowserTab, landmark: Str) -> Text {
  go(tab, landmark)
  speech(tab)
}

pub fn is_still_hunting(tab: BrowserTab) -> Bool {
  tab.is_visible(role(:img, "The giant, worried")) and tab.count(css("dialog, .household")) == 0
}

pub fn home_now(tab: BrowserTab) -> List<Possession> {
  Possession.all.filter(thing => tab.count(css(".home-now [aria-label={thing.name}]")) == 1)
}

pub fn left_in_store(tab: BrowserTab) -> Text { tab.texts(css(".left-in-store b")).join(", ") }

// Saves these bookmarks in place of all others, as another tab might, which is quicker than
// pressing.
pub fn set_bookmarks(
  tab: BrowserTab,
  seed: Seed,
  moments: [MomentNumber],
  is_kettle_found: Bool = false,
) {
  text = json.fill(`[[?,{"bookmarks":?,"is_kettle_found":?}]]`, seed, moments, is_kettle_found)
  tab.store(:unsent, "notes", text)
}

// Opens a diary that has bookmarks on the moves of these days.
pub fn open_hunt(seed: Seed, days: [Str], is_kettle_found: Bool = false) -> BrowserTab {
  tab = open_diary("/?diary={seed}")
  set_bookmarks(tab, seed, moves_on(seed, days), is_kettle_found: is_kettle_found)
  tab
}

// Opens a hunt after tea. `recovery` is the JSON of its demands, offers and fetchings so far.
pub fn open_solved(seed: Seed, days: [Str], recovery: Str = `{}`) -> BrowserTab {
  tab = open_hunt(seed, days, is_kettle_found: true)
  tab.store(:unsent, "recoveries", "[[{seed},{recovery}]]")
  tab
}

// In the first diary, bookmarks on these two days are enough to find the kettle.
pub const kettle_hidden = "5.6.6.10.28"
pub const boot_hidden = "7.8.8.7.18"

// In the first diary, a bookmark on this day proves the nightcap, which lies in the Salt Caves.
pub const nightcap_lost = "8.8.2.12.15"

pub const nightcap_taken =
  "I saw no kettle in the Salt Caves. Only my nightcap. My nightcap is home."

pub const caves_empty = "No kettle in the Salt Caves, nor anything else of mine."

// In the first diary, this is the best haul that the Old Dragon wants for the pipe.
pub const pipe_haul = "9.8.10.6.25.2"

pub const pipe_offered = json.fill(`{"offers":[["pipe",?]]}`, moment_at(pipe_haul))

pub fn file_of(seed: Seed, prize: Prize) -> Text { "wins/{Win { seed, prize }.key()}" }

pub fn is_saved(tab: BrowserTab, seed: Seed, prize: Prize) -> Bool {
  tab.stored_file(file_of(seed, prize)) is not none
}

// Lets a test make the same walk again.
pub fn forget(tab: BrowserTab, seed: Seed, prizes: [Prize]) {
  for prize in prizes { tab.store_file(file_of(seed, prize), none) }
}

// The slack is for rounding.
pub fn is_inside(inner: BoundingBox, outer: BoundingBox) -> Bool {
  outer.x - 0.5 <= inner.x
    and outer.y - 0.5 <= inner.y
    and inner.x + inner.width <= outer.x + outer.width + 0.5
    and inner.y + inner.height <= outer.y + outer.height + 0.5
}

pub fn window_box(width: Int, height: Int) -> BoundingBox {
  BoundingBox { x: 0.0, y: 0.0, width: F64(width), height: F64(height) }
}

pub fn is_in_sight(tab: BrowserTab, target: Str, width: Int, height: Int) -> Bool {
  is_inside(tab.bounding_box(target), window_box(width, height))
}
