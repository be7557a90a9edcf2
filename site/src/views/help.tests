import test_tabs { css }
import ../helpers { go, is_inside, open_diary }

with test_tabs

test "the first steps show until there's a bookmark, and are always in the help" {
  tab = open_diary("/?at=2.8.2.1.4")
  expect tab.is_visible(css(".first-steps"))
  tab.click("Bookmark")
  expect not tab.is_visible(css(".first-steps"))
  tab.click("How to play")
  expect tab.is_visible(css(".first-steps")) and tab.has_text(css(".help"), "2,268,000 moments")
  expect tab.has_text(css(".help"), "even before tea, unless the kettle is in it")
  expect tab.has_text(css(".help"), "best haul") and tab.is_visible(css(".help .haul-rule"))
  tab.press("escape")
  expect not tab.is_visible(css(".help"))
}

test "the help opens at its beginning on a small phone" {
  tab = open_diary()
  tab.resize(320, 568)
  go(tab, "How to play")
  expect is_inside(tab.bounding_box(css(".help .first-steps")), tab.bounding_box(css(".help")))
}
