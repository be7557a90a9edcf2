import test_tabs { BrowserTab, css, wait }
import ./helpers { bookmark, crumbs, flick, go, in_entry, open_diary, paper_target, span_at }

with test_tabs

fn top_of(tab: BrowserTab, reference: Str) -> F64 {
  tab.bounding_box(in_entry(reference, ".line")).y
}

test "a click on a sentence opens it, and a double click opens it just once" {
  tab = open_diary()
  go(tab, in_entry("2", ".sentence"))
  tab.double_click(in_entry("2.3", ".sentence"))
  wait(4s)
  expect crumbs(tab) == "All 900 years > Second century > Years 121–130"
}

test "the wheel scrolls the parts under their summary" {
  tab = open_diary()
  go(tab, "Fifth century")
  (summary, part) = (top_of(tab, "5"), top_of(tab, "5.4"))
  tab.scroll_by(paper_target, 0.0, 40.0)
  expect top_of(tab, "5").is_near(summary, 0.5) and top_of(tab, "5.4").is_near(part - 40.0, 0.5)
}

test "a drag moves the paper, and opens nothing" {
  tab = open_diary()
  go(tab, "Second century")
  before = top_of(tab, "2.5")
  tab.point_at(paper_target, 300.0, 400.0)
  tab.pointer_down()
  tab.point_at(paper_target, 300.0, 300.0)
  wait(1s)
  tab.pointer_up()
  wait(4s)
  expect top_of(tab, "2.5").is_near(before - 100.0, 0.5)
  expect crumbs(tab) == "All 900 years > Second century"
}

test "a touch that nudges the paper or stops it presses nothing, wherever it lands" {
  set_time_limit(120s)
  (address, entry, part) = each(
    ("/?at=5.6.6.10", "5.6.6.10.5", ".date"),
    ("/?at=5.6.6.10", "5.6.6.10.5", ".sentence"),
    ("/?at=5.6.6.10.28", "5.6.6.10.28", ".sentence"),
    ("/?at=5.6.6.10.28", "5.6.6.10.28.4", ".bookmark"),
  )
  (tab, target) = (open_diary(address), in_entry(entry, part))
  before = (crumbs(tab), tab.count(css(".ribbon")))
  is_stopping = each(true, false)
  if is_stopping { flick(tab) }
  tab.finger_down(target, 20.0, 15.0)
  if not is_stopping { tab.finger_move(target, 20.0, 2.0) }
  wait(200ms)
  tab.finger_up()
  wait(4s)
  expect (crumbs(tab), tab.count(css(".ribbon"))) == before

  tab.tap(target)
  wait(4s)
  expect (crumbs(tab), tab.count(css(".ribbon"))) != before
}

test "a short drag that starts on a bookmark doesn't take it out" {
  tab = open_diary()
  bookmark(tab, "5.6.6.10.28")
  wait(1s)
  tab.finger_down("Bookmark", 40.0, 20.0)
  tab.finger_move("Bookmark", 40.0, 7.0)
  wait(200ms)
  tab.finger_up()
  expect tab.count(css(".ribbon")) == 1
}

test "a pinch zooms, and one that's interrupted leaves taps working" {
  tab = open_diary()
  tab.finger_down(paper_target, 300.0, 300.0)
  tab.finger_down(paper_target, 300.0, 380.0, finger: 2)
  tab.finger_move(paper_target, 300.0, 200.0)
  tab.finger_move(paper_target, 300.0, 480.0, finger: 2)
  tab.cancel_touch()
  expect tab.attribute("Decades", "aria-pressed") == "true"
  tab.tap("Years 411–420")
  wait(4s)
  expect crumbs(tab) == "All 900 years > Fifth century > Years 411–420"
}

test "a pinch that stops between two levels can be undone, or finished by tapping the small print" {
  tab = open_diary()
  tab.finger_down(paper_target, 300.0, 300.0)
  tab.finger_down(paper_target, 300.0, 380.0, finger: 2)
  tab.finger_move(paper_target, 300.0, 450.0, finger: 2)
  tab.finger_up()
  tab.finger_up(finger: 2)
  wait(4s)
  expect tab.attribute("Centuries", "aria-pressed") == "true"
    and tab.count(css(".level-decade")) > 0
  if each(true, false) {
    go(tab, "Zoom out")
    expect tab.count(css(".level-decade")) == 0
  } else {
    go(tab, in_entry("5.2", ".sentence"))
    expect crumbs(tab) == "All 900 years > Fifth century"
  }
}

test "with reduced motion, a sentence opens at once" {
  tab = open_diary()
  tab.set_reduced_motion(true)
  tab.click("Ninth century")
  expect crumbs(tab) == "All 900 years > Ninth century"
}

test "the wheel takes over from a flight" {
  tab = open_diary()
  tab.click("Moments")
  tab.scroll_by(paper_target, 0.0, 10.0)
  wait(4s)
  expect crumbs(tab) == "All 900 years"
}

test "Tab reaches a day below the window, which is still in sight after zooming out of it" {
  set_time_limit(120s)
  tab = open_diary()
  go(tab, "Days")
  tab.focus("The 7th")
  for _ in 0..5 { tab.press("tab") }
  tab.press("enter")
  wait(4s)
  expect crumbs(tab).ends_with("Thaw > The 12th")
  go(tab, "Zoom out")
  expect crumbs(tab).ends_with("Thaw") and tab.is_visible("The 12th")
  for _ in 0..4 { tab.press("pagedown") }
  expect crumbs(tab).ends_with("Sprout")
}

test "Tab reaches a day's second moment in a short window" {
  tab = open_diary("/?at=5.6.6.10.28")
  tab.resize(568, 320)
  tab.press_in(in_entry("5.6.6.10.28", ".date"), "tab")
  tab.press("tab")
  expect tab.texts(css(":focus")) == ["Breakfast"]
}

test "Tab doesn't stop at the next day's summary while that's out of sight" {
  tab = open_diary("/?at=5.6.6.10.29")
  tab.resize(844, 390)
  tab.focus("Dawn")
  for _ in 0..7 { tab.press("tab") }
  expect tab.is_focused("Zoom out")
}

test "Tab shows each part of the open passage in turn, stops on nothing unseen, and then leaves" {
  set_time_limit(120s)
  reference = each("", "5.10.10.12.30")
  parts = span_at(reference).parts()
  tab = open_diary()
  for (width, height) in [(360, 320), (390, 844), (568, 320), (844, 390), (1280, 800)] {
    tab.resize(width, height)
    tab.visit("/?at={reference}")
    tab.press_in(css(".crumbs [aria-current]"), "tab")
    var stops = List<Text>()
    while tab.count(css(".entry :focus")) == 1 {
      (sheet, focused) = (tab.bounding_box(paper_target), tab.bounding_box(css(":focus")))
      expect sheet.y <= focused.y and focused.y + focused.height <= sheet.y + sheet.height
      stops.push(tab.attribute(css(".entry:focus-within"), "data-at") else panic("no reference"))
      expect stops.size < 30
      tab.press("tab")
    }

    wanted = parts.map(part => part.reference())
    expect stops.filter(stop => wanted.has(stop)) == wanted
  }
}
