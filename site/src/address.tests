import test_tabs { css, wait }
import ./helpers { crumbs, go, in_entry, open_diary }

with test_tabs

test "a day reads word for word the same by zooming, by a link, by scrolling and after a reload" {
  set_time_limit(120s)
  moments = css("[data-at^='5.6.6.2.3.']")
  zoomed = open_diary()
  for reference in ["5", "5.6", "5.6.6", "5.6.6.2", "5.6.6.2.3"] {
    go(zoomed, in_entry(reference, ".date"))
  }

  words = zoomed.texts(moments)
  expect words.size == 7
  expect zoomed.address() == "/?diary=1&at=5.6.6.2.3"
  expect open_diary(zoomed.address()).texts(moments) == words

  scrolled = open_diary("/?at=5.6.6.2.4")
  scrolled.scroll_by(css("#paper"), 0.0, -580.0)
  expect scrolled.texts(moments) == words

  zoomed.reload()
  expect zoomed.texts(moments) == words
}

test "Back undoes a zoom" {
  tab = open_diary("/?at=2")
  go(tab, "Years 111–120")
  tab.back()
  wait(1s)
  expect crumbs(tab) == "All 900 years > Second century"
  tab.forward()
  expect crumbs(tab) == "All 900 years > Second century > Years 111–120"
}

test "another diary has other words, and a garbled address gives the first" {
  first = open_diary().texts(css(".sentence"))
  expect open_diary("/?diary=2").texts(css(".sentence")) != first
  expect open_diary("/?diary=-4&at=12.fum").texts(css(".sentence")) == first
}

test "a quick Back undoes just the year that was opened by mistake" {
  tab = open_diary()
  for date in ["Second century", "Years 111–120"] { go(tab, date) }
  tab.click("Year 113")
  wait(200ms)
  tab.back()
  wait(4s)
  expect crumbs(tab) == "All 900 years > Second century > Years 111–120"
  tab.back()
  expect crumbs(tab) == "All 900 years > Second century"
}
