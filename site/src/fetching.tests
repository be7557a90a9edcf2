// Bringing everything home, as the reader does it.
import test_tabs { css, role }
import ./helpers { bookmark, go, open_diary, open_solved, report_from, speech }

with test_tabs

test "he fetches nothing before tea, and then a proved thing comes home for good" {
  set_time_limit(240s)
  tab = open_diary()
  for day in ["8.8.2.12.15", "5.6.6.10.28", "7.8.8.7.18"] { bookmark(tab, day) }
  expect report_from(tab, "Salt Caves") == "I saw no kettle in the Salt Caves. Only my nightcap."
  go(tab, "Troll’s Bridge")
  expect tab.texts(css(".ending h2")) == ["Tea at last!"]
  tab.click("Keep reading")
  expect speech(tab) == "Tea at last! Now, where’s my pipe?"
  expect report_from(tab, "Troll’s Bridge")
    == "I saw my bathtub at the Bridge Troll’s. "
      + "I can’t claim the bathtub: three of its moves are missing from the bookmarks."
  expect report_from(tab, "Salt Caves")
    == "I saw my nightcap in the Salt Caves. My nightcap is home. Now, where’s my pipe?"
  bookmark(tab, "8.8.2.12.15")
  tab.reload()
  expect tab.count(css(".ribbon")) == 2
  expect report_from(tab, "Home") == "I saw my kettle, my spoon, my nightcap and my trunk at home."
  expect report_from(tab, "Salt Caves") == "I saw nothing of mine in the Salt Caves."
}

test "the walk that finds the kettle brings only that, and the next brings both containers" {
  set_time_limit(240s)
  tab = open_diary()
  for day in ["5.1.8.4.15", "6.8.1.1.12", "7.6.4.12.26", "8.8.4.12.22", "9.2.1.1.14"] {
    tab.visit("/?diary=2&at={day}")
    tab.click("Bookmark")
  }

  go(tab, "Crow Wood")
  tab.click("Keep reading")
  expect report_from(tab, "Home") == "I saw my kettle and my spoon at home."
  expect report_from(tab, "Crow Wood")
    .starts_with("I saw my bathtub in Crow Wood. My bathtub is home, with my boot inside.")
  expect not tab.is_visible(role(:dialog))
}

test "a diary that the first release solved has things to fetch too" {
  tab = open_diary()
  tab.store(:local, "notes", `[[1,{"bookmarks":[],"is_kettle_found":true}]]`)
  bookmark(tab, "8.8.2.12.15")
  expect report_from(tab, "Salt Caves").contains("My nightcap is home.")
}

test "he stops telling of a demand once another tab has met it" {
  tab = open_solved(1, ["9.8.3.5.18"])
  expect report_from(tab, "Dragon’s Lair").contains("demands")
  tab.store(:unsent, "recoveries", `[[1,{"fetched":["pipe"]}]]`)
  expect speech(tab) == "Tea at last! Now, where’s my fiddle?"
}

test "a fetched thing stays at home, whatever becomes of the notes" {
  tab = open_solved(1, ["8.8.2.12.15"])
  go(tab, "Salt Caves")
  tab.store(:unsent, "notes", "fum")
  tab.reload()
  expect report_from(tab, "Salt Caves") == "I saw nothing of mine in the Salt Caves."
}
