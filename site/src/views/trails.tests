import test_tabs { BrowserTab, css, role }
import ../helpers { bookmark, crumbs, go, in_entry, open_diary }

with test_tabs

fn trail_shown(tab: BrowserTab) -> List<Text> { tab.texts(css(".trail .plain")) }

test "a reader can follow a lead, and then the hints, down to a moment and bookmark it" {
  set_time_limit(120s)
  tab = open_diary()
  expect trail_shown(tab) == ["5 steps to find Try the first century"]
  go(tab, css(".trail .gap button"))
  for _ in 0..4 { go(tab, css(".entry:not(.open):has(.ink-kettle) .sentence")) }
  expect tab.has_text(in_entry("1.3.5.1.3.1", ".sentence"), "on Gull Sands")
  tab.click("Bookmark")
  expect trail_shown(tab) == ["Lost on Gull Sands Year 25", "4 steps to find Try year 172"]
}

test "a trail is in the order that it happened, whichever step was found first" {
  set_time_limit(120s)
  tab = open_diary()
  for day in ["4.5.10.10.17", "2.8.2.1.4"] { bookmark(tab, day) }
  expect trail_shown(tab) == [
    "1 step to find Try the first century",
    "Went to the Marsh Witch Year 172",
    "1 step to find Try year 256",
    "Came home Year 350",
    "1 step to find Try year 456",
  ]
  go(tab, "The kettle: Dusk, 17 Frost, Year 350")
  expect crumbs(tab).ends_with("Year 350 > Frost > The 17th")
  go(tab, css(".trail button", showing: "Marsh Witch"))
  expect crumbs(tab).ends_with("Year 172 > Thaw > The 4th")
}

test "the trail of something that's tucked away goes on with its container" {
  tab = open_diary()
  bookmark(tab, "5.6.6.10.28")
  tab.click("Follow the boot")
  expect trail_shown(tab) == [
    "2 steps to find Try the second century",
    "Had the kettle put in it Year 456",
    "4 steps to find Try year 504",
  ]
}

test "a bookmark shows its possession's trail, and a second press takes it out" {
  tab = open_diary()
  bookmark(tab, "1.6.10.4.14")
  expect tab.is_visible("The trail of the pipe") and tab.count(css(".ribbon")) == 1
  tab.click("Bookmark")
  expect trail_shown(tab) == ["5 steps to find Try the first century"]
  expect tab.count(css(".ribbon")) == 0
  tab.click(role(:tab, "trunk"))
  expect trail_shown(tab) == ["5 steps to find Try the second century"]
}
