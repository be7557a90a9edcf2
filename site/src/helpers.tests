import json
import test_tabs { BoundingBox, BrowserTab, css, open_tab, wait }
import ./diary/calendar { Span }
import ./diary/cast { Possession }
import ./diary/diary { Diary, MomentNumber }
import ./diary/dice { Seed }
import ./hunt/trail
import ./hunt/wins { Prize, Win }

// A few frames a second are enough to see where a zoom ends, and far quicker to draw.
pub fn open_diary(address: Str = "/") -> BrowserTab {
  tab = open_tab(address)
  tab.set_frame_rate(2)
  tab
}

// A part of the entry that has this reference.
pub fn in_entry(reference: Str, part: Str) -> Text { css("[data-at='{reference}'] {part}") }

// Clicks, and waits for the zoom to end.
pub fn go(tab: BrowserTab, target: Str) {
  tab.click(target)
  wait(4s)
}

pub fn crumbs(tab: BrowserTab) -> Text { tab.texts(css(".crumbs button")).join(" > ") }

// Bookmarks the move that happens on the day that has this reference.
pub fn bookmark(tab: BrowserTab, day: Str) {
  tab.visit("/?at={day}")
  tab.click("Bookmark")
}

pub const paper_target = css("#paper")

// Leaves the paper sliding up.
pub fn flick(tab: BrowserTab) {
  tab.finger_down(paper_target, 300.0, 500.0)
  for y in [480.0, 460.0] {
    wait(16ms)
    tab.finger_move(paper_target, 300.0, y)
  }

  tab.finger_up()
}

pub fn moment_at(reference: Str) -> MomentNumber {
  (Span.from_reference(reference) else panic("no such passage")).start()
}

// The moments of the moves that happen on these days.
pub fn moves_on(seed: Seed, days: [Str]) -> List<MomentNumber> {
  moments = trail.all_steps(Diary(seed)).map(step => step.moment)
  days.map(day => {
    moments.first_where(it => Span.around(it, :day).reference() == day) else panic("nothing moved")
  })
}

pub fn speech(tab: BrowserTab) -> Text { tab.texts(css(".speech")).join("") }

pub fn report_from(tab: BrowserTab, landmark: Str) -> Text {
  go(tab, landmark)
  speech(tab)
}

pub fn home_now(tab: BrowserTab) -> List<Possession> {
  Possession.all.filter(thing => tab.count(css(".home-now [aria-label={thing.name}]")) == 1)
}

pub fn left_in_store(tab: BrowserTab) -> Text { tab.texts(css(".left-in-store b")).join(", ") }

// Opens a diary whose kettle has been found, with bookmarks on the moves of these days.
pub fn open_solved(seed: Seed, days: [Str], recovery: Str = `{}`) -> BrowserTab {
  tab = open_diary("/?diary={seed}")
  notes = json.fill(`[[?,{"bookmarks":?,"is_kettle_found":true}]]`, seed, moves_on(seed, days))
  tab.store(:unsent, "notes", notes)
  tab.store(:unsent, "recoveries", "[[{seed},{recovery}]]")
  tab
}

pub fn file_of(seed: Seed, prize: Prize) -> Text { "wins/{Win { seed, prize }.key()}" }

pub fn is_saved(tab: BrowserTab, seed: Seed, prize: Prize) -> Bool {
  tab.stored_file(file_of(seed, prize)) is not none
}

// Lets a test make the same walk again.
pub fn forget(tab: BrowserTab, seed: Seed, prizes: [Prize]) {
  for prize in prizes { tab.store_file(file_of(seed, prize), none) }
}

// The slack is for rounding.
pub fn is_inside(inner: BoundingBox, outer: BoundingBox) -> Bool {
  outer.x - 0.5 <= inner.x
    and outer.y - 0.5 <= inner.y
    and inner.x + inner.width <= outer.x + outer.width + 0.5
    and inner.y + inner.height <= outer.y + outer.height + 0.5
}

pub fn is_in_sight(tab: BrowserTab, target: Str, width: Int, height: Int) -> Bool {
  window = BoundingBox { x: 0.0, y: 0.0, width: F64(width), height: F64(height) }
  is_inside(tab.bounding_box(target), window)
}
