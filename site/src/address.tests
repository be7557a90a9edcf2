import test_tabs { BrowserTab, becomes_true, css, wait }
import ./diary/diary { Diary }
import ./helpers {
  crumbs, flick, go, in_entry, is_inside, moves_on, open_diary, paper_target, set_bookmarks,
  span_at, window_box,
}
import ./prose/passage

with test_tabs

test "a day reads word for word the same by zooming, by a link, by scrolling and after a reload" {
  set_time_limit(120s)
  moments = css("[data-at^='5.6.6.2.3.']")
  zoomed = open_diary()
  for reference in ["5", "5.6", "5.6.6", "5.6.6.2", "5.6.6.2.3"] {
    go(zoomed, in_entry(reference, ".date"))
  }

  words = zoomed.texts(moments)
  expect words.size == 7
  expect zoomed.address() == "/?diary=1&at=5.6.6.2.3"
  expect open_diary(zoomed.address()).texts(moments) == words

  scrolled = open_diary("/?at=5.6.6.2.4")
  scrolled.scroll_by(paper_target, 0.0, -580.0)
  expect scrolled.texts(moments) == words

  zoomed.reload()
  expect zoomed.texts(moments) == words
}

test "a month's days read the same after a zoom as after a link" {
  set_time_limit(120s)
  month = span_at("5.6.6.10")
  written = month.parts().map(day => passage.write(Diary(1), day).text)
  days = css(".level-day[data-at^='5.6.6.10.'] .sentence")
  tab = open_diary()
  tab.resize(1280, 3600)
  for reference in ["5", "5.6", "5.6.6", "5.6.6.10"] { go(tab, in_entry(reference, ".date")) }
  expect tab.texts(days) == written
  tab.visit("/?at=5.6.6.10")
  expect tab.texts(days) == written
}

test "Back undoes a zoom" {
  tab = open_diary("/?at=2")
  go(tab, "Years 111–120")
  tab.back()
  wait(1s)
  expect crumbs(tab) == "All 900 years > Second century"
  tab.forward()
  expect crumbs(tab) == "All 900 years > Second century > Years 111–120"
}

test "another diary has other words, and a garbled address gives the first" {
  first = open_diary().texts(css(".sentence"))
  expect open_diary("/?diary=2").texts(css(".sentence")) != first
  expect open_diary("/?diary=-4&at=12.fum").texts(css(".sentence")) == first
}

test "a quick Back undoes just the year that was opened by mistake" {
  tab = open_diary()
  for date in ["Second century", "Years 111–120"] { go(tab, date) }
  tab.click("Year 113")
  wait(200ms)
  tab.back()
  wait(4s)
  expect crumbs(tab) == "All 900 years > Second century > Years 111–120"
  tab.back()
  expect crumbs(tab) == "All 900 years > Second century"
}

fn title_and_crumbs(tab: BrowserTab) -> Text { "{tab.texts(css("h1"))[0]}: {crumbs(tab)}" }

type Opener = click(Text) | key(Text)

test "however a passage is opened, and however soon Back is pressed, it undoes just that one" {
  set_time_limit(240s)
  delay = each(0ms, 399ms, 4s)
  tab = open_diary("/?at=2")
  set_bookmarks(tab, 1, moves_on(1, ["5.6.6.10.28"]), is_kettle_found: true)
  go(tab, "Years 111–120")
  tab.press("pagedown")
  before = title_and_crumbs(tab)
  openers: List<Opener> = [
    :key("pagedown"),
    :key("+"),
    :key("-"),
    :click("Year 120"),
    :click(in_entry("2.2", ".sentence")),
    :click("All 900 years"),
    :click("Days"),
    :click("Zoom in"),
    :click("Zoom out"),
    :click(css(".ribbon")),
    :click(css(".trail .gap button")),
    :click("Search another diary"),
  ]
  for opener in openers {
    if not tab.is_visible("Year 120") { tab.press("pagedown") }
    if opener == :click("Search another diary") { tab.click("Show the ending again") }
    match opener {
      :click(target) => tab.click(target)
      :key(name) => tab.press(name)
    }

    wait(delay)
    tab.back()
    wait(4s)
    expect title_and_crumbs(tab) == before
    tab.forward()
    expect title_and_crumbs(tab) != before
    tab.back()
  }
}

test "passages that are opened in quick succession are undone one at a time" {
  tab = open_diary("/?at=2")
  for _ in 0..3 { tab.press("+") }
  for open in ["Year 101", "Years 101–110", "Second century"] {
    tab.back()
    expect crumbs(tab).ends_with(open)
  }
}

test "scrolling adds a step for the passage where it stops, and none within it or on the way" {
  set_time_limit(120s)
  is_by_key = each(false, true)
  tab = open_diary("/?at=5.6.6.10")
  go(tab, "The 2nd")
  for _ in 0..5 {
    if is_by_key { tab.press("pagedown") } else { tab.scroll_by(paper_target, 0.0, 540.0) }
    wait(100ms)
  }

  for key in ["down", "down", "up"] {
    wait(1s)
    tab.press(key)
  }

  expect crumbs(tab).ends_with("The 6th")
  for open in ["The 2nd", "Frost"] {
    tab.back()
    expect crumbs(tab).ends_with(open)
  }
}

test "scrolling out of a passage and straight back adds no step" {
  tab = open_diary("/?at=5.6.6.10")
  go(tab, "The 2nd")
  for distance in [-100.0, 100.0] { tab.scroll_by(paper_target, 0.0, distance) }
  wait(1s)
  tab.back()
  expect crumbs(tab).ends_with("Frost")
}

test "Back doesn't go to a passage that the wheel kept from opening" {
  tab = open_diary("/?at=2")
  go(tab, "Years 111–120")
  tab.click("Year 113")
  tab.scroll_by(paper_target, 0.0, 10.0)
  wait(4s)
  tab.back()
  expect not crumbs(tab).contains("Year 113")
}

// The date of the first sentence whose middle is clear of the summary.
fn first_under(tab: BrowserTab, reference: Str) -> Text {
  summary = tab.bounding_box(in_entry(reference, ".line"))
  parts = "[data-at^='{reference}.']"
  first = tab.bounding_boxes(css("{parts} .line"))
    .find_where(line => line.y + line.height / 2.0 > summary.y + summary.height)
  tab.texts(css("{parts} .date"))[first else panic("nothing is under the summary")]
}

test "Back and a reload return to the day that was first under the summary" {
  set_time_limit(120s)
  frost = "5.6.6.10"
  tab = open_diary("/?at={frost}")
  tab.resize(1366, 768)
  while first_under(tab, frost) != "The 20th" { tab.scroll_by(paper_target, 0.0, 54.0) }
  go(tab, "The 27th")
  tab.back()
  expect crumbs(tab).ends_with("Frost") and first_under(tab, frost) == "The 20th"
  tab.reload()
  expect crumbs(tab).ends_with("Frost") and first_under(tab, frost) == "The 20th"
  wait(1s)
  tab.forward()
  expect crumbs(tab).ends_with("The 27th")
}

// Each sentence that's drawn, and how many pixels down the paper it is.
fn lines_shown(tab: BrowserTab) -> List<(Text, F64)> {
  (top, dates) = (tab.bounding_box(paper_target).y, tab.texts(css(".entry .date")))
  boxes = tab.bounding_boxes(css(".entry .date"))
  List.filled_by(boxes.size, i => (dates[i], boxes[i].y - top))
}

type Motion = wheel | key | tab_key | flick | pinch | zoom_out | wheel_out

// Returns as soon as the paper is still.
fn move_paper(tab: BrowserTab, motion: Motion) {
  match motion {
    :wheel => tab.scroll_by(paper_target, 0.0, 170.0)
    :wheel_out => tab.scroll_by(paper_target, 0.0, -170.0)
    :key => tab.press("down")
    :tab_key => {
      tab.focus(css(".crumbs [aria-current]"))
      for _ in 0..6 { tab.press("tab") }
    }
    :flick => {
      flick(tab)
      wait(20s)
    }
    :pinch => {
      tab.finger_down(paper_target, 200.0, 200.0)
      tab.finger_down(paper_target, 200.0, 300.0, finger: 2)
      tab.finger_move(
        paper_target,
        200.0,
        if tab.is_visible("Dawn") { 285.0 } else { 330.0 },
        finger: 2,
      )
      tab.cancel_touch()
    }
    :zoom_out => {
      tab.press("-")
      wait(4s)
    }
  }
}

test "however the paper was moved, a reload, Back and Forward each return to the very lines" {
  set_time_limit(240s)

  // The diary's two ends are where a place depends on the size of the window.
  (reference, width) = each(("5.6.6.10", 1366), ("", 390), ("9.10.10.12.30", 390))
  tab = open_diary()
  tab.resize(width, 800)
  for motion in Motion.all {
    tab.visit("/?at={reference}")
    move_paper(tab, motion)
    before = lines_shown(tab)
    tab.reload()
    expect lines_shown(tab) == before

    tab.press("down")
    left = lines_shown(tab)
    go(tab, "Years")
    tab.press("down")
    opened = lines_shown(tab)
    tab.back()
    expect lines_shown(tab) == left
    wait(1s)
    tab.forward()
    expect lines_shown(tab) == opened
  }
}

test "each step in the history has its own place, even in the same passage" {
  set_time_limit(120s)
  frost = "5.6.6.10"
  tab = open_diary("/?at={frost}")
  tab.press("pagedown")
  go(tab, "The 12th")
  go(tab, "Frost")
  tab.press("down")
  for _ in 0..2 { tab.back() }
  expect first_under(tab, frost) == "The 8th"
  for _ in 0..2 { tab.forward() }
  expect first_under(tab, frost) == "The 2nd"
  expect first_under(open_diary(tab.address()), frost) == "The 1st"
  tab.visit("/?at={frost}")
  expect first_under(tab, frost) == "The 1st"
}

test "Back from a passage that was scrolled into returns to where the reader last paused" {
  set_time_limit(120s)
  frost = "5.6.6.10"
  tab = open_diary("/?at={frost}")
  tab.press("pagedown")
  wait(1s)
  while crumbs(tab).ends_with("Frost") { tab.scroll_by(paper_target, 0.0, 300.0) }
  wait(1s)
  tab.back()
  expect first_under(tab, frost) == "The 8th"
}

test "a passage that has all but opened keeps its step when the wheel goes on from it" {
  tab = open_diary("/?at=5.6.6.10")
  tab.set_frame_rate(20)
  tab.click("The 2nd")
  expect becomes_true(2s, () => crumbs(tab).ends_with("The 2nd"))
  tab.scroll_by(paper_target, 0.0, 700.0)
  wait(1s)
  expect crumbs(tab).ends_with("The 3rd")
  tab.back()
  expect crumbs(tab).ends_with("The 2nd")
}

test "a place that's garbled, or can't be stored, gives the top of the passage" {
  set_time_limit(120s)
  tab = open_diary("/?at=5.6.6.10")
  tab.press("pagedown")
  key = tab.stored_keys(:session)[0]
  for garbled in ["fum", "[0,0]", "[1e300,5]", `[2,"NaN"]`] {
    tab.store(:session, key, garbled)
    tab.reload()
    expect first_under(tab, "5.6.6.10") == "The 1st"
  }

  tab.set_storage_full(true)
  tab.press("pagedown")
  go(tab, "The 12th")
  tab.back()
  expect first_under(tab, "5.6.6.10") == "The 1st"
}

// Whether all of a moment's line is on the paper, and clear of its day's summary.
fn is_readable(tab: BrowserTab, reference: Str) -> Bool {
  line = tab.bounding_box(in_entry(reference, ".line"))
  summary = tab.bounding_box(in_entry(reference.cut_last('.').0, ".line"))
  is_inside(line, tab.bounding_box(css("#paper"))) and line.y > summary.y + summary.height - 0.5
}

test "a link to Dusk shows all of Dusk on a phone, and a link to its day starts at Dawn" {
  set_time_limit(120s)
  (width, height) = each((390, 800), (844, 390))
  dusk = "9.9.7.1.26.6"
  tab = open_diary()
  tab.resize(width, height)
  tab.visit("/?at={dusk}")
  for ribbon_count in [1, 0] {
    expect tab.texts(in_entry(dusk, ".sentence"))
      == ["The Bridge Troll found my bathtub in Crow Wood, and is keeping hens by it."]
    expect is_readable(tab, dusk)
    tab.click("Bookmark")
    expect tab.count(css(".ribbon")) == ribbon_count
    wait(1s)
    tab.reload()
  }

  tab.visit("/?at=9.9.7.1.26")
  expect is_readable(tab, "9.9.7.1.26.1")
}

test "a link to any moment shows the whole of it, in any window" {
  set_time_limit(240s)
  (width, height) = each((320, 568), (360, 320), (568, 320), (320, 200), (1366, 768))
  tab = open_diary()
  tab.resize(width, height)
  one_day = List.filled_by(7, i => "5.6.6.10.28.{i + 1}")
  for reference in one_day + ["1.1.1.1.1.1", "9.10.10.12.30.7"] {
    tab.visit("/?at={reference}")
    wait(1s)
    expect is_readable(tab, reference)
    boxes = tab.bounding_boxes(in_entry(reference, ":is(.line, .sentence, button)"))
    expect boxes.all(box => is_inside(box, window_box(width, height)))
  }
}

test "a link to a moment is just one step in the history" {
  tab = open_diary("/?at=2")
  tab.visit("/?at=9.9.7.1.26.6")
  wait(1s)
  expect tab.address() == "/?at=9.9.7.1.26.6"
  tab.back()
  expect crumbs(tab) == "All 900 years > Second century"
}
