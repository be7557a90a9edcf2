import test_tabs { css, role }
import ../helpers { bookmark, open_diary }

with test_tabs

test "the map shows what he knows and has by the end of the open passage" {
  // In year 25 he has met the Marsh Witch, has given her his nightcap, and loses the kettle.
  tab = open_diary("/?at=1.3.5")
  expect tab.texts(css(".landmark:not(.unknown)")) == ["Home", "Witch’s Hut", "Abbey", "Gull Sands"]
  expect tab.is_visible("At hand after year 25")
  expect tab.count(css(".at-hand svg")) == 6
  expect tab.count(css(".at-hand .ink-kettle, .at-hand .ink-nightcap")) == 0
  tab.visit("/?at=1.3.4")
  expect tab.count(css(".at-hand .ink-kettle")) == 1
  tab.visit("/")
  expect tab.count(css(".landmark:not(.unknown)")) == 13
  expect tab.is_visible("At hand on the last page")
}

test "only the bookmarked steps of the followed trail are drawn" {
  tab = open_diary()
  expect tab.count(css(".route, .token")) == 0

  // The Marsh Witch finds the kettle on Gull Sands.
  bookmark(tab, "2.8.2.1.4")
  expect tab.attribute(css(".route"), "d") == "M282 176 Q208.5 226.5 124 198"
  bookmark(tab, "1.3.5.1.3")
  expect tab.count(css(".route")) == 2
  expect tab.name_of(css(".token")) == "Last bookmarked at: Witch’s Hut"
  expect tab.bounding_box(css(".token")).overlaps(tab.bounding_box("Witch’s Hut"))
  tab.click(role(:tab, "spoon"))
  expect tab.count(css(".route, .token")) == 0
}
