// Bringing everything home, as the reader does it.
import json
import test_tabs { BrowserTab, css, role, wait }
import ./diary/cast { Possession }
import ./helpers {
  bookmark, boot_hidden, crumbs, every_move, go, home_now, in_entry, is_in_sight, is_inside,
  kettle_hidden, left_in_store, nightcap_lost, offer, offer_shown, open_diary, open_hunt,
  open_solved, pipe_haul, report_from, set_bookmarks, show_map, speech, turn_to,
}

with test_tabs

test "a thing that's proved after he has passed it comes home for good after tea" {
  set_time_limit(240s)
  tab = open_diary()
  for day in [kettle_hidden, boot_hidden] { bookmark(tab, day) }
  expect report_from(tab, "Salt Caves") == "I saw no kettle in the Salt Caves. Only my nightcap."
  bookmark(tab, nightcap_lost)
  expect not tab.is_visible(css(".household"))
  go(tab, "Troll’s Bridge")
  expect tab.texts(css(".ending h2")) == ["Tea at last!"]
  tab.click("Keep reading")
  expect speech(tab) == "Tea at last! Now, where’s my pipe?"
  expect home_now(tab) == [:kettle, :spoon, :trunk] and left_in_store(tab) == "43, 75, 77, 67, 61"
  expect report_from(tab, "Troll’s Bridge")
    == "I saw my bathtub at the Bridge Troll’s. "
      + "I can’t claim the bathtub: three of its moves are missing from the bookmarks."
  expect report_from(tab, "Salt Caves")
    == "I saw my nightcap in the Salt Caves. My nightcap is home. Now, where’s my pipe?"
  bookmark(tab, nightcap_lost)
  tab.reload()
  expect tab.count(css(".ribbon")) == 2
  expect report_from(tab, "Home") == "I saw my kettle, my spoon, my nightcap and my trunk at home."
  expect tab.is_visible("“Now, where’s my pipe?”")
  expect report_from(tab, "Salt Caves") == "I saw nothing of mine in the Salt Caves."
}

test "the walk that finds the kettle brings only that, and the next brings both containers" {
  set_time_limit(240s)
  tab = open_diary()
  for day in ["5.1.8.4.15", "6.8.1.1.12", "7.6.4.12.26", "8.8.4.12.22", "9.2.1.1.14"] {
    bookmark(tab, day, seed: 2)
  }

  go(tab, "Crow Wood")
  tab.click("Keep reading")
  expect report_from(tab, "Home") == "I saw my kettle and my spoon at home."
  expect report_from(tab, "Crow Wood")
    .starts_with("I saw my bathtub in Crow Wood. My bathtub is home, with my boot inside.")
  expect not tab.is_visible(role(:dialog)) and left_in_store(tab) == "87, 11, 28, 74, 48"
  expect home_now(tab) == [:kettle, :spoon, :boot, :bathtub]
}

test "he stops telling of a demand once another tab has met it" {
  tab = open_solved(1, ["9.8.3.5.18"])
  expect report_from(tab, "Dragon’s Lair").contains("demands")
  tab.store(:unsent, "recoveries", `[[1,{"fetched":["pipe"]}]]`)
  expect speech(tab) == "Tea at last! Now, where’s my fiddle?"
}

const pipe_seen = "I saw my pipe at the Old Dragon’s. "

const pipe_demanded =
  pipe_seen + "For the pipe, she demands my best haul of sheep in Years 871–880."

test "a demand puts Offer on the decade's gains of its good, while its trail is on show" {
  set_time_limit(240s)
  tab = open_solved(1, [])
  bookmark(tab, "9.8.3.5.18")
  expect not tab.is_visible(turn_to(tab, "pipe", pipe_haul)) and offer_shown(tab) == ""
  for _ in 0..2 { expect report_from(tab, "Dragon’s Lair") == pipe_demanded }
  expect tab.has_text(
    css(".demand"),
    "The Old Dragon demands the giant’s best haul of sheep in Years 871–880",
  )
  expect tab.has_text(css(".demand"), "Losses don’t count, and ties go to the earliest.")
  go(tab, css(".demand .link"))
  expect crumbs(tab) == "All 900 years > Ninth century > Years 871–880"
  for moment in [pipe_haul, "9.8.10.6.25.3", "9.9.1.1.3.6"] {
    expect tab.is_visible(turn_to(tab, "pipe", moment)) == (moment == pipe_haul)
    tab.click(role(:tab, "spoon"))
    expect tab.count(css(".offer, .demand")) == 0
  }
}

test "a wrong offer costs nothing, and the right one is paid for once" {
  set_time_limit(240s)
  tab = open_solved(1, ["9.8.3.5.18"])
  go(tab, "Dragon’s Lair")
  for (moment, fault) in [
    ("9.8.1.1.2.4", "year"), ("9.8.10.1.1.2", "month"), ("9.8.10.6.27.2", "day"),
  ] {
    offer(tab, "pipe", moment)
    expect report_from(tab, "Dragon’s Lair")
      == "{pipe_seen}For the pipe, she says that’s the wrong {fault}."
    expect left_in_store(tab) == "43, 75, 77, 67, 61"
  }

  offer(tab, "pipe", pipe_haul)
  tab.reload()
  expect report_from(tab, "Dragon’s Lair")
    == "{pipe_seen}I paid six sheep, and my pipe is home. Now, where’s my fiddle?"
  expect report_from(tab, "Dragon’s Lair") == "I saw nothing of mine at the Old Dragon’s."
  expect left_in_store(tab) == "37, 75, 77, 67, 61" and home_now(tab).has(:pipe)
  expect not tab.is_visible(turn_to(tab, "pipe", pipe_haul)) and offer_shown(tab) == ""
  tab.visit("/")
  expect tab.texts(css(".store [data-good=sheep]")) == ["43"]
  expect tab.count(css(".at-hand svg")) == 2
  expect tab.count(css(".at-hand :is(.ink-spoon, .ink-trunk)")) == 2
}

test "an offer shows on its trail, is no bookmark, and is made and withdrawn by keyboard" {
  set_time_limit(240s)
  tab = open_solved(1, ["9.8.3.5.18"], recovery: `{"demanded":["pipe"]}`)
  button = turn_to(tab, "pipe", pipe_haul)
  tab.focus(in_entry(pipe_haul, ".date"))
  tab.press("tab")
  tab.press("enter")
  expect offer_shown(tab) == "Your offer: six sheep, at Breakfast, 25 Harvest, Year 880"
  expect tab.attribute(button, "aria-pressed") == "true" and tab.count(css(".ribbon")) == 1
  tab.visit("/")
  tab.click(role(:tab, "pipe"))
  tab.press_in(css(".offered .link"), "enter")
  wait(4s)
  tab.press_in(button, "space")
  expect offer_shown(tab) == "No offer yet" and tab.is_focused(button)
  tab.press_in("Dragon’s Lair", "enter")
  wait(4s)
  expect speech(tab) == pipe_demanded
}

test "an offer stands while its thing is unproved, and is judged once it's proved again" {
  set_time_limit(240s)
  unproved = "I saw my fiddle at the Marsh Witch’s. "
    + "I can’t claim the fiddle: one of its moves is missing from the bookmarks."
  tab = open_solved(1, ["8.3.5.8.29"], recovery: `{"fetched":["nightcap","pipe"]}`)
  expect report_from(tab, "Witch’s Hut") == unproved
  bookmark(tab, "7.5.5.11.27")
  expect report_from(tab, "Witch’s Hut")
    .ends_with("she demands my best haul of turnips in Years 721–730.")
  offer(tab, "fiddle", "8.3.4.2.5.1")
  bookmark(tab, "7.5.5.11.27")
  expect report_from(tab, "Witch’s Hut") == unproved
  bookmark(tab, "7.5.5.11.27")
  expect report_from(tab, "Witch’s Hut").contains("I paid six turnips, and my fiddle is home.")
}

test "the last thing home opens the second ending, once" {
  set_time_limit(240s)
  story: List<Text> = [
    "The pipe was at the Old Dragon’s, and came home for six sheep.",
    "The fiddle was at the Marsh Witch’s, and came home for six turnips.",
    "The nightcap was in the Salt Caves, and came home for nothing.",
    "The boot was in the bathtub at the Bridge Troll’s, and came home for nothing.",
    "The bathtub was at the Bridge Troll’s, and came home for six boulders.",
  ]
  tab = open_solved(
    1,
    ["8.5.7.2.15", "8.10.7.7.4", "9.9.7.1.26"],
    recovery: `{"fetched":["nightcap","pipe","fiddle"]}`,
  )
  expect report_from(tab, "Troll’s Bridge")
    .ends_with("For the bathtub, he demands my best haul of boulders in Years 881–890.")
  offer(tab, "bathtub", "9.9.9.5.25.4")
  go(tab, "Troll’s Bridge")
  expect tab.texts(css(".ending li")) == story and tab.is_focused(css(".ending h2"))
  tab.click("Keep reading")
  expect speech(tab)
    == "I saw my bathtub at the Bridge Troll’s. "
      + "I paid six boulders, and my bathtub is home, with my boot inside. Everything is home."
  expect left_in_store(tab) == "37, 75, 71, 67, 55" and home_now(tab) == Possession.all
  tab.reload()
  expect report_from(tab, "Troll’s Bridge") == "I saw nothing of mine at the Bridge Troll’s."
  expect report_from(tab, "Home")
    == "I saw my kettle, my spoon, my pipe, my fiddle, my nightcap, "
      + "my boot, my trunk and my bathtub at home."
  expect not tab.is_visible(role(:dialog))
  tab.click("Show the ending again")
  expect tab.texts(css(".ending li")) == story
  go(tab, "Search another diary")
  expect speech(tab).starts_with("I’ve mislaid my kettle.") and tab.count(css(".household")) == 0
}

test "on a phone, one walk deals with two things, and she takes his last cheeses" {
  set_time_limit(240s)
  days: List<Str> = [
    "7.4.9.12.19", "8.7.9.11.3", "1.2.2.9.7", "4.2.4.8.7", "5.2.7.4.5", "6.7.1.10.25",
    "9.9.10.10.22",
  ]
  both = "I saw my fiddle and my nightcap at the Abbess’s."
  walks: List<(List<(Text, Text)>, Text)> = [
    (
      [],
      "{both} For the fiddle, she demands my best haul of cheeses in Years 761–770. "
        + "For the nightcap, she demands my best haul of cheeses in Years 881–890.",
    ),
    (
      [("fiddle", "8.7.9.8.14.5"), ("nightcap", "9.9.8.8.14.5")],
      "{both} I paid four cheeses, and my fiddle is home. "
        + "For the nightcap, she says that’s the wrong day. Now, where’s my pipe?",
    ),
    (
      [("nightcap", "9.9.8.8.7.4")],
      "I saw my nightcap at the Abbess’s. "
        + "She took my last seven cheeses, and my nightcap is home. Now, where’s my pipe?",
    ),
  ]
  tab = open_solved(2, days, recovery: `{"fetched":["bathtub"]}`)
  tab.resize(390, 800)
  for (offers, report) in walks {
    for (thing, moment) in offers {
      tab.visit("/?diary=2&at={moment}")
      tab.click("Map and bookmarks")
      tab.click(role(:tab, thing))
      tab.click("Diary")
      expect is_in_sight(tab, in_entry(moment, ".offer"), 390, 800)
      tab.tap(in_entry(moment, ".offer"))
    }

    tab.click("Map and bookmarks")
    expect report_from(tab, "Abbey") == report and is_in_sight(tab, css(".speech"), 390, 800)
  }

  expect left_in_store(tab) == "87, 0, 28, 74, 48"
}

test "two things that have the same best haul each need an offer, and are each paid for in full" {
  set_time_limit(240s)
  both = "I saw my fiddle and my bathtub at the Abbess’s."
  demanded = "she demands my best haul of cheeses in Years 861–870."
  haul = "9.7.1.3.19.1"
  tab = open_hunt(22, [
    "4.7.5.10.30", "6.10.3.9.12", "5.5.3.5.18", "7.6.6.2.5", "9.7.9.10.30", "7.6.3.1.7",
    "8.6.2.12.26", "9.7.8.3.25",
  ])
  go(tab, "Abbey")
  tab.click("Keep reading")
  tab.click(role(:tab, "spoon"))
  expect report_from(tab, "Abbey")
    == "{both} For the fiddle, {demanded} For the bathtub, {demanded}"
  expect tab.is_visible("The trail of the spoon") and left_in_store(tab) == "99, 53, 53, 54, 56"

  offer(tab, "fiddle", haul, seed: 22)
  expect report_from(tab, "Abbey")
    == "{both} I paid eight cheeses, and my fiddle is home. "
      + "For the bathtub, {demanded} Now, where’s my pipe?"

  offer(tab, "bathtub", haul, seed: 22)
  expect report_from(tab, "Abbey")
    == "I saw my bathtub at the Abbess’s. I paid eight cheeses, and my bathtub is home, "
      + "with my nightcap inside. Now, where’s my pipe?"
  expect left_in_store(tab) == "99, 37, 53, 54, 56"
}

test "one walk pays for four things in the tabs' order, until he has nothing left to pay with" {
  set_time_limit(240s)
  tab = open_diary("/?diary=2932")
  set_bookmarks(tab, 2932, every_move(2932))
  go(tab, "Ferry")
  tab.click("Keep reading")
  go(tab, "Ferry")
  for (thing, haul) in [
    ("spoon", "8.5.7.4.1.1"), ("nightcap", "8.9.10.7.13.1"), ("trunk", "9.4.1.7.20.5"),
    ("bathtub", "9.5.6.10.6.5"),
  ] {
    offer(tab, thing, haul, seed: 2932)
  }

  expect report_from(tab, "Ferry")
    == "I saw my spoon, my nightcap, my trunk and my bathtub at the Ferryman’s. "
      + "I paid six barrels of ale, and my spoon is home. "
      + "I paid seven barrels of ale, and my nightcap is home. "
      + "He took my last four barrels of ale, and my trunk is home, with my boot inside. "
      + "I had no ale left, so he took nothing, and my bathtub is home. Now, where’s my pipe?"
  expect left_in_store(tab) == "32, 46, 66, 0, 88"
  tab.reload()
  expect left_in_store(tab) == "32, 46, 66, 0, 88"
}

// No diary has more things at one spot than this one's six.
test "his longest report is in sight, even if the map was scrolled away" {
  set_time_limit(120s)
  (width, height) = each((320, 568), (390, 800), (1024, 600))
  tab = open_solved(377_364, [])
  tab.resize(width, height)
  show_map(tab, width)
  tab.click("Dragon’s Lair")
  tab.click(role(:tab, "pipe"))
  tab.scroll_by(css(".household"), 0.0, 500.0)
  wait(4s)
  expect speech(tab).split_text("can’t claim").list().size == 7
  expect is_in_sight(tab, css(".speech"), width, height)
}

test "a moment with an Offer fits its line, and a drag that starts on the Offer doesn't press it" {
  set_time_limit(120s)
  trade = "9.9.9.5.25.4"
  tab = open_solved(1, [], recovery: `{"demanded":["bathtub"]}`)
  button = turn_to(tab, "bathtub", trade)
  for (width, height) in [(1200, 650), (800, 600), (320, 700)] {
    tab.resize(width, height)
    wait(1s)
    line = tab.bounding_box(in_entry(trade, ".line"))
    expect tab.bounding_boxes(in_entry(trade, ".line > *")).all(box => is_inside(box, line))
  }

  tab.finger_down(button, 40.0, 20.0)
  tab.finger_move(button, 40.0, 7.0)
  wait(200ms)
  tab.finger_up()
  expect tab.attribute(button, "aria-pressed") == "false"
}
