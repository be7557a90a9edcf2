// How the page fits each size of window. test/fonts.mjs tries other fonts.
import json
import test_tabs { css, wait }
import ./helpers {
  boot_hidden, forget, go, in_entry, is_inside, kettle_hidden, moment_at, moves_on, open_diary,
  open_solved, set_bookmarks, show_map, window_box,
}

with test_tabs

// These are phones and tablets either way up, and both sides of each change of layout.
const windows = [
  (320, 568), (390, 844), (568, 320), (667, 375), (759, 479), (759, 480), (760, 480), (768, 1024),
  (812, 375), (844, 390), (932, 430), (934, 700), (1024, 768), (1193, 700), (1194, 700),
  (1920, 1080),
]

test "a phone shows the book or the map, and following a lead goes back to the book" {
  tab = open_diary()
  tab.resize(each(320, 390), 760)
  expect tab.is_visible("First century") and not tab.is_visible("Crow Wood")
  expect not tab.overflows_horizontally(css("html, .line, .foot"))
  tab.click("Map and bookmarks")
  expect tab.is_visible("Crow Wood") and not tab.is_visible("First century")
  go(tab, css(".trail .gap button"))
  expect tab.is_visible("Years 1–10") and not tab.is_visible("Crow Wood")
}

test "each entry fits its line, whatever the size of the window" {
  set_time_limit(120s)
  tab = open_diary(each("/", "/?at=5.6.6.10.28"))
  for (width, height) in [(320, 700), (800, 600), (1200, 650), (1920, 1080)] {
    tab.resize(width, height)
    wait(1s)
    lines = tab.bounding_boxes(css(".line"))
    for part in [".margin", ".sentence"] {
      for i, box in tab.bounding_boxes(css(part)) {
        expect lines[i].y <= box.y and box.y + box.height <= lines[i].y + lines[i].height
      }
    }
  }
}

test "the book's controls stay on the book, whatever the size of the window" {
  set_time_limit(120s)
  tab = open_diary("/?at=7.8.8.11.22")
  for (width, height) in windows {
    tab.resize(width, height)
    wait(1s)
    cover = tab.bounding_box(css(".book"))
    expect is_inside(cover, window_box(width, height))
      and not tab.overflows_horizontally(css("html"))
    if width >= 760 { expect is_inside(tab.bounding_box("Zoom in"), cover) }
    for strip in [".running-head", ".foot"] {
      room = tab.bounding_box(css(strip))
      boxes = tab.bounding_boxes(css("{strip} :is(button, i, .figures)"))
      expect is_inside(room, cover) and boxes.size >= 6
      expect boxes.all(box => is_inside(box, room))
      expect not tab.overflows_horizontally(css("{strip} button"))
    }
  }
}

test "a whole sentence shows under its summary, however short the window is" {
  set_time_limit(120s)
  tab = open_diary("/?at=7.8.8.11.22")
  for (width, height) in windows.flat_map(it => [it, (it.0, 100)]) {
    tab.resize(width, height)
    wait(1s)
    first_part = tab.bounding_box(in_entry("7.8.8.11.22.1", ".line"))
    expect is_inside(first_part, tab.bounding_box(css("#paper")))
  }
}

test "a moment can be read in half of a phone's screen" {
  tab = open_diary("/?at=5.6.6.10.28")
  tab.resize(360, 320)
  wait(1s)
  expect tab.is_visible(in_entry("5.6.6.10.28.1", ".sentence"))
}

test "the page doesn't scroll off the desk on a phone on its side" {
  tab = open_diary()
  tab.resize(844, 390)
  tab.scroll_by(css(".foot"), 0.0, 500.0)
  expect tab.bounding_box(css(".desk")).y == 0.0
}

test "the desk fills every window, however far the page is scrolled" {
  set_time_limit(120s)
  tab = open_diary()
  tab.resize(390, 844)
  tab.click(each("Diary", "Map and bookmarks"))
  for (width, height) in windows.flat_map(it => [it, (it.0, 250)]) {
    tab.resize(width, height)
    wait(1s)
    tab.scroll_by(css(if width < 760 { ".segmented" } else { ".foot" }), 0.0, 2000.0)
    expect is_inside(window_box(width, height), tab.bounding_box(css(".desk")))
  }
}

test "the hunt can be won on a phone on its side" {
  set_time_limit(120s)
  tab = open_diary()
  (width, height) = each((568, 320), (844, 390))
  tab.resize(width, height)
  for day in [kettle_hidden, boot_hidden] {
    tab.visit("/?at={day}")
    paper = tab.bounding_box(css("#paper"))
    for _ in 0..20 {
      if tab.is_visible(css(".bookmark")) and is_inside(tab.bounding_box("Bookmark"), paper) {
        break
      }

      tab.scroll_by(css("#paper"), 0.0, 50.0)
    }

    tab.click("Bookmark")
  }

  show_map(tab, width)
  go(tab, "Troll’s Bridge")
  expect tab.count(css(".ending li")) == 3
  tab.click("Keep reading")
}

test "what's home, the store and a demand all fit under the narrowest map" {
  set_time_limit(120s)
  offered = json.fill(
    `{"fetched":["pipe","fiddle","trunk"],"offers":[["nightcap",?]]}`,
    moment_at("9.9.8.8.7.4"),
  )
  tab = open_solved(2, [], recovery: offered)
  tab.click("“Now, where’s my nightcap?”")
  for width in [760, 320] {
    tab.resize(width, 600)
    show_map(tab, width)
    expect tab.is_visible(css(".offered .link"))
    expect not tab.overflows_horizontally(css("html, .at-hand, .household p, .demand p"))
  }
}

test "each dialog opens with its title in sight, even if it's higher than the window" {
  set_time_limit(120s)
  (opener, is_found) =
    each(("How to play", false), ("Troll’s Bridge", false), ("Show the ending again", true))
  hidings = moves_on(1, [kettle_hidden, boot_hidden])
  tab = open_diary("/?at=7.8.8.7.18")
  for (width, height) in [(320, 568), (360, 320), (568, 320), (844, 390)] {
    set_bookmarks(tab, 1, hidings, is_kettle_found: is_found)
    forget(tab, 1, [:kettle])
    tab.resize(width, height)
    show_map(tab, width)
    go(tab, opener)
    expect is_inside(tab.bounding_box(css("dialog h2")), tab.bounding_box(css("dialog")))
    tab.press("escape")
    expect not tab.is_visible(css("dialog"))
  }
}
