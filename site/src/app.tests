// The diary's sentences and figures, as the page shows them.
import test_tabs { BoundingBox, BrowserTab, css, wait }
import ./diary/diary { Diary }
import ./diary/ledger { Good }
import ./helpers { crumbs, go, in_entry, open_diary, span_at }
import ./prose/passage

with test_tabs

test "the reader starts with one sentence for each century" {
  tab = open_diary()
  dates = tab.texts(css(".entry .date"))
  expect (dates.size, dates[0], dates[8]) == (9, "First century", "Ninth century")
  expect tab.texts(in_entry("3", ".sentence")) == [
    "A drowsy century: I got through 26,996 boulders, and my trunk and my kettle each made a move.",
  ]
  expect tab.texts(in_entry("3", "[data-good=boulder] .lost")) == ["−26,996"]
}

test "a sentence opens into its parts, and closes again" {
  tab = open_diary()
  go(tab, in_entry("4", ".date"))
  expect crumbs(tab) == "All 900 years > Fourth century"
  expect tab.is_visible("Years 301–310")
  go(tab, in_entry("4", ".date"))
  expect crumbs(tab) == "All 900 years"
  expect not tab.is_visible("Years 301–310")
}

fn total(tab: BrowserTab, selector: Str) -> Int {
  tab.texts(css(selector)).sum(text => {
    text.replace("−", "-").replace(",", "").to_int() else panic("that's no figure")
  })
}

test "at every level, the figures on the page add up to those of their summary" {
  set_time_limit(120s)
  tab = open_diary()
  tab.resize(1280, 3600)
  var reference = "4"
  for level in ["decade", "year", "month", "day", "moment"] {
    go(tab, in_entry(reference, ".date"))
    for good in Good.all {
      for side in ["gained", "lost"] {
        figure = "[data-good={good.name}] .{side}"
        expect total(tab, ".level-{level}[data-at^='{reference}.'] {figure}")
          == total(tab, "[data-at='{reference}'] {figure}")
      }
    }

    // This shows that the figures were found at all.
    expect total(tab, "[data-at='{reference}'] .lost") < 0
    reference += ".3"
  }
}

// The proofs and the tests of wording stop at `passage.write`, and this goes on from there.
test "the page shows each passage as it's written, and only a move can be bookmarked" {
  set_time_limit(120s)
  diary = Diary(999_999)
  tab = open_diary()
  tab.resize(1280, 3600)
  for reference in ["5", "5.3.8", "5.3.8.11.7", "9.10.1.12.30"] {
    tab.visit("/?diary=999999&at={reference}")
    summary = span_at(reference)
    for span in [summary] + summary.parts() {
      written = passage.write(diary, span)
      var figures = ""
      for i, good in Good.all {
        (gained, lost) = (written.tallies[i].gained, written.tallies[i].lost)
        if gained + lost > 0 { figures += good.plural }
        if gained > 0 { figures += "+{gained.with_commas()}" }
        if lost > 0 { figures += "−{lost.with_commas()}" }
      }

      is_move = span.level == :moment and diary.event(span.index) is :turn(:move(_))
      expect tab.texts(in_entry(span.reference(), ".sentence")) == [written.text]
      expect tab.texts(in_entry(span.reference(), ".tally > span")).join("") == figures
      expect tab.is_visible(in_entry(span.reference(), ".bookmark")) == is_move
    }
  }
}

test "finer sentences grow between the lines while a zoom is under way" {
  set_time_limit(120s)
  tab = open_diary()
  tab.set_frame_rate(60)
  tab.click("Fourth century")
  wait(400ms)
  partway = tab.bounding_box(in_entry("4.1", ".line")).height
  wait(600ms)
  expect 5.0 < partway < tab.bounding_box(in_entry("4.1", ".line")).height / 2.0
}

test "a summary has a doodle of each possession that moved, and inks those that it names" {
  tab = open_diary()
  expect tab.name_of(in_entry("3", ".doodles")) == "What moved: trunk, kettle"
  expect tab.count(in_entry("3", ".doodles svg")) == 2
  expect tab.texts(in_entry("3", "em.ink-kettle")) == ["kettle"]
}

test "the store after a year is the store before it, with that year's gains and losses" {
  (before, after) = (open_diary("/?at=4.5.2"), open_diary("/?at=4.5.3"))
  for good in Good.all {
    store = ".store [data-good={good.name}]"
    change = total(after, "[data-at='4.5.3'] [data-good={good.name}] :is(.gained, .lost)")
    expect total(after, store) == total(before, store) + change
  }
}

test "nothing that a person does at random breaks the page" {
  set_time_limit(240s)
  open_diary("/?at=5.6.6.10.28").run_random_steps(60)
}
