import test_tabs { css, wait }
import ./helpers { crumbs, go, open_diary }

with test_tabs

test "zoom keys that are pressed in quick succession each count" {
  tab = open_diary()
  for _ in 0..7 { tab.press("+") }
  wait(4s)
  expect crumbs(tab) == "All 900 years > First century > Years 1–10 > Year 1 > Thaw > The 1st"
  expect tab.is_disabled("Zoom in")
  for _ in 0..2 { tab.press("-") }
  wait(4s)
  expect crumbs(tab) == "All 900 years > First century > Years 1–10 > Year 1"
}

test "the = key zooms in, as + does" {
  tab = open_diary()
  go(tab, "Second century")
  tab.press("=")
  wait(4s)
  expect crumbs(tab) == "All 900 years > Second century > Years 101–110"
  expect tab.texts(css(".depth[aria-pressed=true]")) == ["Years"]
}

test "Page Down over the map doesn't lose the reader's place in the book behind it" {
  tab = open_diary("/?at=5.6.6.10.28")
  tab.resize(640, 400)
  tab.click("Map and bookmarks")
  for _ in 0..10 { tab.press("pagedown") }
  tab.click("Diary")
  expect crumbs(tab).ends_with("The 28th")
}

test "each shortcut moves the book if it's in sight, and only then" {
  set_time_limit(120s)
  (width, shown) = each((759, "Diary"), (759, "Map and bookmarks"), (760, "Map and bookmarks"))
  tab = open_diary("/?at=5.6.6")
  tab.set_reduced_motion(true)
  tab.resize(390, 700)
  tab.click(shown)
  tab.resize(width, 700)
  first_line = css(".entry:first-child")
  second_line = css(".entry:nth-child(2)")
  for shortcut in Shortcut.all {
    before = (tab.attribute(first_line, "data-at"), tab.attribute(second_line, "style"))
    tab.press(shortcut.keys.replace("plus", "+"))
    after = (tab.attribute(first_line, "data-at"), tab.attribute(second_line, "style"))
    expect (after != before) == tab.is_visible(css(".book"))
  }
}
