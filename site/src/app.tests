import test_tabs { BoundingBox, BrowserTab, css, wait }
import ./diary/diary { Diary }
import ./diary/ledger { Good }
import ./helpers {
  crumbs, forget, go, in_entry, is_inside, moves_on, open_diary, set_bookmarks, show_map, span_at,
  window_box,
}
import ./prose/passage

with test_tabs

test "the reader starts with one sentence for each century" {
  tab = open_diary()
  dates = tab.texts(css(".entry .date"))
  expect (dates.size, dates[0], dates[8]) == (9, "First century", "Ninth century")
  expect tab.texts(in_entry("3", ".sentence")) == [
    "A drowsy century: I got through 26,996 boulders, and my trunk and my kettle each made a move.",
  ]
  expect tab.texts(in_entry("3", "[data-good=boulder] .lost")) == ["−26,996"]
}

test "a sentence opens into its parts, and closes again" {
  tab = open_diary()
  go(tab, in_entry("4", ".date"))
  expect crumbs(tab) == "All 900 years > Fourth century"
  expect tab.is_visible("Years 301–310")
  go(tab, in_entry("4", ".date"))
  expect crumbs(tab) == "All 900 years"
  expect not tab.is_visible("Years 301–310")
}

fn total(tab: BrowserTab, selector: Str) -> Int {
  tab.texts(css(selector)).sum(text => {
    text.replace("−", "-").replace(",", "").to_int() else panic("that's no figure")
  })
}

test "at every level, the figures on the page add up to those of their summary" {
  set_time_limit(120s)
  tab = open_diary()
  tab.resize(1280, 3600)
  var reference = "4"
  for level in ["decade", "year", "month", "day", "moment"] {
    go(tab, in_entry(reference, ".date"))
    for good in Good.all {
      for side in ["gained", "lost"] {
        figure = "[data-good={good.name}] .{side}"
        expect total(tab, ".level-{level}[data-at^='{reference}.'] {figure}")
          == total(tab, "[data-at='{reference}'] {figure}")
      }
    }

    // This shows that the figures were found at all.
    expect total(tab, "[data-at='{reference}'] .lost") < 0
    reference += ".3"
  }
}

// The proofs and the tests of wording stop at `passage.write`, and this goes on from there.
test "the page shows each passage as it's written, and only a move can be bookmarked" {
  set_time_limit(120s)
  diary = Diary(999_999)
  tab = open_diary()
  tab.resize(1280, 3600)
  for reference in ["5", "5.3.8", "5.3.8.11.7", "9.10.1.12.30"] {
    tab.visit("/?diary=999999&at={reference}")
    summary = span_at(reference)
    for span in [summary] + summary.parts() {
      written = passage.write(diary, span)
      var figures = ""
      for i, good in Good.all {
        (gained, lost) = (written.tallies[i].gained, written.tallies[i].lost)
        if gained + lost > 0 { figures += good.plural }
        if gained > 0 { figures += "+{gained.with_commas()}" }
        if lost > 0 { figures += "−{lost.with_commas()}" }
      }

      is_move = span.level == :moment and diary.event(span.index) is :turn(:move(_))
      expect tab.texts(in_entry(span.reference(), ".sentence")) == [written.text]
      expect tab.texts(in_entry(span.reference(), ".tally > span")).join("") == figures
      expect tab.is_visible(in_entry(span.reference(), ".bookmark")) == is_move
    }
  }
}

test "finer sentences grow between the lines while a zoom is under way" {
  set_time_limit(120s)
  tab = open_diary()
  tab.set_frame_rate(60)
  tab.click("Fourth century")
  wait(400ms)
  partway = tab.bounding_box(in_entry("4.1", ".line")).height
  wait(600ms)
  expect 5.0 < partway < tab.bounding_box(in_entry("4.1", ".line")).height / 2.0
}

test "a summary has a doodle of each possession that moved, and inks those that it names" {
  tab = open_diary()
  expect tab.name_of(in_entry("3", ".doodles")) == "What moved: trunk, kettle"
  expect tab.count(in_entry("3", ".doodles svg")) == 2
  expect tab.texts(in_entry("3", "em.ink-kettle")) == ["kettle"]
}

test "the store after a year is the store before it, with that year's gains and losses" {
  (before, after) = (open_diary("/?at=4.5.2"), open_diary("/?at=4.5.3"))
  for good in Good.all {
    store = ".store [data-good={good.name}]"
    change = total(after, "[data-at='4.5.3'] [data-good={good.name}] :is(.gained, .lost)")
    expect total(after, store) == total(before, store) + change
  }
}

test "a phone shows the book or the notes, and following a lead goes back to the book" {
  tab = open_diary()
  tab.resize(each(320, 390), 760)
  expect tab.is_visible("First century") and not tab.is_visible("Crow Wood")
  expect not tab.overflows_horizontally(css("html, .line, .foot"))
  tab.click("Map and bookmarks")
  expect tab.is_visible("Crow Wood") and not tab.is_visible("First century")
  go(tab, css(".trail .gap button"))
  expect tab.is_visible("Years 1–10") and not tab.is_visible("Crow Wood")
}

test "each entry fits its line, whatever the size of the window" {
  set_time_limit(120s)
  tab = open_diary(each("/", "/?at=5.6.6.10.28"))
  for (width, height) in [(320, 700), (800, 600), (1200, 650), (1920, 1080)] {
    tab.resize(width, height)
    wait(1s)
    lines = tab.bounding_boxes(css(".line"))
    for part in [".margin", ".sentence"] {
      for i, box in tab.bounding_boxes(css(part)) {
        expect lines[i].y <= box.y and box.y + box.height <= lines[i].y + lines[i].height
      }
    }
  }
}

// These are phones and tablets either way up, and both sides of each change of layout.
const windows = [
  (320, 568), (390, 844), (568, 320), (667, 375), (759, 479), (759, 480), (760, 480), (768, 1024),
  (812, 375), (844, 390), (932, 430), (934, 700), (1024, 768), (1193, 700), (1194, 700),
  (1920, 1080),
]

test "the book's controls stay on the book, whatever the size of the window" {
  set_time_limit(120s)
  tab = open_diary("/?at=7.8.8.11.22")
  for (width, height) in windows {
    tab.resize(width, height)
    wait(1s)
    cover = tab.bounding_box(css(".book"))
    expect is_inside(cover, window_box(width, height))
      and not tab.overflows_horizontally(css("html"))
    if width >= 760 { expect is_inside(tab.bounding_box("Zoom in"), cover) }
    for strip in [".running-head", ".foot"] {
      room = tab.bounding_box(css(strip))
      boxes = tab.bounding_boxes(css("{strip} :is(button, i, .figures)"))
      expect is_inside(room, cover) and boxes.size >= 6
      expect boxes.all(box => is_inside(box, room))
      expect not tab.overflows_horizontally(css("{strip} button"))
    }
  }
}

test "a whole sentence shows under its summary, however short the window is" {
  set_time_limit(120s)
  tab = open_diary("/?at=7.8.8.11.22")
  for (width, height) in windows.flat_map(it => [it, (it.0, 100)]) {
    tab.resize(width, height)
    wait(1s)
    first_part = tab.bounding_box(in_entry("7.8.8.11.22.1", ".line"))
    expect is_inside(first_part, tab.bounding_box(css("#paper")))
  }
}

test "a moment can be read in half of a phone's screen" {
  tab = open_diary("/?at=5.6.6.10.28")
  tab.resize(360, 320)
  wait(1s)
  expect tab.is_visible(in_entry("5.6.6.10.28.1", ".sentence"))
}

test "the page doesn't scroll off the desk on a phone on its side" {
  tab = open_diary()
  tab.resize(844, 390)
  tab.scroll_by(css(".foot"), 0.0, 500.0)
  expect tab.bounding_box(css(".desk")).y == 0.0
}

test "the desk fills every window, however far the page is scrolled" {
  set_time_limit(120s)
  tab = open_diary()
  tab.resize(390, 844)
  tab.click(each("Diary", "Map and bookmarks"))
  for (width, height) in windows.flat_map(it => [it, (it.0, 250)]) {
    tab.resize(width, height)
    wait(1s)
    tab.scroll_by(css(if width < 760 { ".segmented" } else { ".foot" }), 0.0, 2000.0)
    expect is_inside(window_box(width, height), tab.bounding_box(css(".desk")))
  }
}

test "the hunt can be won on a phone on its side" {
  set_time_limit(120s)
  tab = open_diary()
  (width, height) = each((568, 320), (844, 390))
  tab.resize(width, height)
  for day in ["5.6.6.10.28", "7.8.8.7.18"] {
    tab.visit("/?at={day}")
    paper = tab.bounding_box(css("#paper"))
    for _ in 0..20 {
      if tab.is_visible(css(".bookmark")) and is_inside(tab.bounding_box("Bookmark"), paper) {
        break
      }

      tab.scroll_by(css("#paper"), 0.0, 50.0)
    }

    tab.click("Bookmark")
  }

  show_map(tab, width)
  go(tab, "Troll’s Bridge")
  expect tab.count(css(".ending li")) == 3
  tab.click("Keep reading")
}

test "Page Down over the map doesn't lose the reader's place in the book behind it" {
  tab = open_diary("/?at=5.6.6.10.28")
  tab.resize(640, 400)
  tab.click("Map and bookmarks")
  for _ in 0..10 { tab.press("pagedown") }
  tab.click("Diary")
  expect crumbs(tab).ends_with("The 28th")
}

test "each shortcut moves the book if it's in sight, and only then" {
  set_time_limit(120s)
  (width, shown) = each((759, "Diary"), (759, "Map and bookmarks"), (760, "Map and bookmarks"))
  tab = open_diary("/?at=5.6.6")
  tab.set_reduced_motion(true)
  tab.resize(390, 700)
  tab.click(shown)
  tab.resize(width, 700)
  first_line = css(".entry:first-child")
  second_line = css(".entry:nth-child(2)")
  for shortcut in keys.Shortcut.all {
    before = (tab.attribute(first_line, "data-at"), tab.attribute(second_line, "style"))
    tab.press(shortcut.keys.replace("plus", "+"))
    after = (tab.attribute(first_line, "data-at"), tab.attribute(second_line, "style"))
    expect (after != before) == tab.is_visible(css(".book"))
  }
}

test "the first steps show until there's a bookmark, and are always in the help" {
  tab = open_diary("/?at=2.8.2.1.4")
  expect tab.is_visible(css(".first-steps"))
  tab.click("Bookmark")
  expect not tab.is_visible(css(".first-steps"))
  tab.click("How to play")
  expect tab.is_visible(css(".first-steps")) and tab.has_text(css(".help"), "2,268,000 moments")
  expect tab.has_text(css(".help"), "even before tea, unless the kettle is in it")
  expect tab.has_text(css(".help"), "best haul") and tab.is_visible(css(".help .haul-rule"))
  tab.press("escape")
  expect not tab.is_visible(css(".help"))
}

test "the help opens at its beginning on a small phone" {
  tab = open_diary()
  tab.resize(320, 568)
  go(tab, "How to play")
  expect is_inside(tab.bounding_box(css(".help .first-steps")), tab.bounding_box(css(".help")))
}

test "each dialog opens with its title in sight, even if it's higher than the window" {
  set_time_limit(120s)
  (opener, is_found) =
    each(("How to play", false), ("Troll’s Bridge", false), ("Show the ending again", true))
  hidings = moves_on(1, ["5.6.6.10.28", "7.8.8.7.18"])
  tab = open_diary("/?at=7.8.8.7.18")
  for (width, height) in [(320, 568), (360, 320), (568, 320), (844, 390)] {
    set_bookmarks(tab, 1, hidings, is_kettle_found: is_found)
    forget(tab, 1, [:kettle])
    tab.resize(width, height)
    show_map(tab, width)
    go(tab, opener)
    expect is_inside(tab.bounding_box(css("dialog h2")), tab.bounding_box(css("dialog")))
    tab.press("escape")
    expect not tab.is_visible(css("dialog"))
  }
}

test "nothing that a person does at random breaks the page" {
  set_time_limit(240s)
  open_diary("/?at=5.6.6.10.28").run_random_steps(60)
}

test "a link to Dusk shows all of Dusk on a phone, and a link to its day starts at Dawn" {
  set_time_limit(120s)
  (width, height) = each((390, 800), (844, 390))
  dusk = "9.9.7.1.26.6"
  tab = open_diary()
  tab.resize(width, height)
  tab.visit("/?at={dusk}")
  for ribbon_count in [1, 0] {
    expect tab.texts(in_entry(dusk, ".sentence"))
      == ["The Bridge Troll found my bathtub in Crow Wood, and is keeping hens by it."]
    expect is_readable(tab, dusk)
    tab.click("Bookmark")
    expect tab.count(css(".ribbon")) == ribbon_count
    wait(1s)
    tab.reload()
  }

  tab.visit("/?at=9.9.7.1.26")
  expect is_readable(tab, "9.9.7.1.26.1")
}

// Whether all of a moment's line is on the paper, and clear of its day's summary.
fn is_readable(tab: BrowserTab, reference: Str) -> Bool {
  line = tab.bounding_box(in_entry(reference, ".line"))
  summary = tab.bounding_box(in_entry(reference.cut_last('.').0, ".line"))
  is_inside(line, tab.bounding_box(css("#paper"))) and line.y > summary.y + summary.height - 0.5
}

test "a link to any moment shows the whole of it, in any window" {
  set_time_limit(240s)
  (width, height) = each((320, 568), (360, 320), (568, 320), (320, 200), (1366, 768))
  tab = open_diary()
  tab.resize(width, height)
  one_day = List.filled_by(7, i => "5.6.6.10.28.{i + 1}")
  for reference in one_day + ["1.1.1.1.1.1", "9.10.10.12.30.7"] {
    tab.visit("/?at={reference}")
    wait(1s)
    expect is_readable(tab, reference)
    boxes = tab.bounding_boxes(in_entry(reference, ":is(.line, .sentence, button)"))
    expect boxes.all(box => is_inside(box, window_box(width, height)))
  }
}

test "a link to a moment is just one step in the history" {
  tab = open_diary("/?at=2")
  tab.visit("/?at=9.9.7.1.26.6")
  wait(1s)
  expect tab.address() == "/?at=9.9.7.1.26.6"
  tab.back()
  expect crumbs(tab) == "All 900 years > Second century"
}

test "a month's days read the same after a zoom as after a link" {
  set_time_limit(120s)
  month = span_at("5.6.6.10")
  written = month.parts().map(day => passage.write(Diary(1), day).text)
  days = css(".level-day[data-at^='5.6.6.10.'] .sentence")
  tab = open_diary()
  tab.resize(1280, 3600)
  for reference in ["5", "5.6", "5.6.6", "5.6.6.10"] { go(tab, in_entry(reference, ".date")) }
  expect tab.texts(days) == written
  tab.visit("/?at=5.6.6.10")
  expect tab.texts(days) == written
}
