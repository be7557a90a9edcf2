// Picking things up before tea, as the reader does it.
import json
import test_tabs { BrowserTab, css, role, wait }
import ./diary/cast { Possession }
import ./diary/diary { Diary }
import ./diary/dice { Seed }
import ./hunt/recovery { left_at }
import ./hunt/sites
import ./hunt/trail
import ./prose/remarks
import ./helpers {
  bookmark, caves_empty, every_move, go, home_now, is_in_sight, is_still_hunting, left_in_store,
  moves_on, nightcap_lost, nightcap_taken, offer, open_diary, open_hunt, pipe_haul, report_from,
  set_bookmarks, show_map, speech, turn_to,
}

with test_tabs

test "a proved thing is picked up for good, and he goes on hunting for the kettle" {
  set_time_limit(120s)
  tab = open_diary()
  bookmark(tab, nightcap_lost)
  expect report_from(tab, "Salt Caves") == nightcap_taken and is_still_hunting(tab)
  expect report_from(tab, "Salt Caves") == caves_empty
  bookmark(tab, nightcap_lost)
  tab.reload()
  expect speech(tab)
    == "I’ve mislaid my kettle. It’ll be in my diary somewhere. "
      + "Pick a sentence, and read between the lines."
  expect report_from(tab, "Home")
    == "I saw no kettle at home. Only my spoon, my nightcap and my trunk."
  expect report_from(tab, "Salt Caves") == caves_empty and is_still_hunting(tab)
  tab.visit("/")
  expect tab.count(css(".at-hand svg")) == 2
  expect tab.count(css(".at-hand :is(.ink-spoon, .ink-trunk)")) == 2
}

test "a neighbor names no price before tea, and gives nothing back" {
  set_time_limit(120s)
  tab = open_hunt(1, [nightcap_lost, "9.8.3.5.18"])
  go(tab, "Salt Caves")
  for _ in 0..2 {
    expect report_from(tab, "Dragon’s Lair") == "I saw no kettle at the Old Dragon’s. Only my pipe."
  }

  _ = turn_to(tab, "pipe", pipe_haul)
  expect tab.count(css(".offer, .demand")) == 0 and is_still_hunting(tab)
}

test "after tea, a thing that he picked up counts like any other that he fetched" {
  set_time_limit(240s)
  tab = open_hunt(1, [nightcap_lost])
  go(tab, "Salt Caves")
  days: List<Str> = [
    "5.6.6.10.28", "7.8.8.7.18", "9.8.3.5.18", "7.5.5.11.27", "8.3.5.8.29", "8.5.7.2.15",
    "8.10.7.7.4", "9.9.7.1.26",
  ]
  set_bookmarks(tab, 1, moves_on(1, days))
  go(tab, "Troll’s Bridge")
  expect tab.texts(css(".ending h2")) == ["Tea at last!"]
  tab.click("Keep reading")
  expect home_now(tab) == [:kettle, :spoon, :nightcap, :trunk]
  expect left_in_store(tab) == "43, 75, 77, 67, 61"
  expect report_from(tab, "Salt Caves") == "I saw nothing of mine in the Salt Caves."
  expect report_from(tab, "Home") == "I saw my kettle, my spoon, my nightcap and my trunk at home."
  for (thing, landmark, haul, request) in [
    ("pipe", "Dragon’s Lair", "9.8.10.6.25.2", "Now, where’s my fiddle?"),
    ("fiddle", "Witch’s Hut", "8.3.4.2.5.1", "Now, where’s my bathtub?"),
    ("bathtub", "Troll’s Bridge", "9.9.9.5.25.4", "Everything is home."),
  ] {
    go(tab, landmark)
    offer(tab, thing, haul)
    expect report_from(tab, landmark).ends_with(request)
  }

  expect tab.texts(css(".ending li"))
    .has("The nightcap was in the Salt Caves, and came home for nothing.")
  expect left_in_store(tab) == "37, 75, 71, 67, 55"
}

const spoon_and_pipe_seen = "I saw no kettle by the Black Mere. Only my spoon and my pipe."

test "he picks up what's proved, and says no more about what isn't" {
  set_time_limit(120s)
  tab = open_hunt(3, ["9.1.5.5.7", "7.10.9.12.13", "8.5.8.9.17"])
  expect report_from(tab, "Black Mere") == "{spoon_and_pipe_seen} My spoon is home."
  bookmark(tab, "5.9.9.12.28", seed: 3)
  expect report_from(tab, "Black Mere")
    == "I saw no kettle by the Black Mere. Only my pipe. My pipe is home."
}

test "he tells of two pickups in the tabs' order, in sight even if the map was scrolled away" {
  set_time_limit(120s)
  (width, height) = each((390, 800), (320, 568), (1024, 600))
  tab = open_hunt(3, ["5.9.9.12.28", "7.10.9.12.13", "8.5.8.9.17", "9.1.5.5.7"])
  tab.resize(width, height)
  show_map(tab, width)
  tab.click("Black Mere")
  tab.click(role(:tab, "pipe"))
  tab.scroll_by(css(".trails"), 0.0, 500.0)
  wait(4s)
  expect speech(tab) == "{spoon_and_pipe_seen} My spoon is home. My pipe is home."
  expect is_in_sight(tab, css(".speech"), width, height)
}

test "he picks up a bathtub that hasn't got the kettle in it" {
  expect report_from(open_hunt(11, ["9.3.7.6.12"]), "Standing Stones")
    == "I saw no kettle among the Standing Stones. Only my bathtub. My bathtub is home."
}

test "the walk that finds the kettle picks up nothing else" {
  set_time_limit(120s)
  tab = open_hunt(34, ["5.6.6.3.17", "7.3.9.7.14", "9.4.4.8.22"])
  go(tab, "Crow Wood")
  tab.click("Keep reading")
  expect speech(tab) == "Tea at last! Now, where’s my spoon?" and home_now(tab) == [:kettle]
  expect report_from(tab, "Crow Wood").contains("My spoon is home.")
  expect home_now(tab) == [:kettle, :spoon]
}

test "he leaves a proved bathtub that has the kettle in it, so the hunt ends where its trail does" {
  set_time_limit(120s)
  proofs: List<Str> = ["7.2.3.7.8", "8.2.7.9.25", "8.4.8.1.11", "9.2.4.1.18", "9.4.4.8.22"]
  tab = open_hunt(34, proofs)
  expect report_from(tab, "Crow Wood")
    == "I saw no kettle in Crow Wood. Only my spoon and my bathtub. My spoon is home. "
      + bathtub_waits
  set_bookmarks(tab, 34, moves_on(34, proofs + ["5.6.6.3.17", "7.3.9.7.14"]))
  expect report_from(tab, "Home") == "I saw no kettle at home. Only my spoon."
  go(tab, "Crow Wood")
  tab.click("Keep reading")
  expect report_from(tab, "Crow Wood")
    .starts_with("I saw my bathtub in Crow Wood. My bathtub is home, with my boot inside.")
}

// No diary has more things in one wild place than this one's five.
test "his longest report before tea is in sight" {
  set_time_limit(120s)
  (width, height) = each((320, 568), (390, 800), (1024, 600))
  tab = open_diary("/?diary=23625")
  set_bookmarks(tab, 23_625, every_move(23_625))
  tab.resize(width, height)
  show_map(tab, width)
  expect report_from(tab, "Salt Caves").split_text("is home.").list().size == 6
  expect is_in_sight(tab, css(".speech"), width, height)
}

test "he stops saying that a thing is lying there once another tab has picked it up" {
  tab = open_diary()
  expect report_from(tab, "Salt Caves").ends_with("Only my nightcap.")
  tab.store(:unsent, "pickups", `[[1,{"taken":["nightcap"]}]]`)
  expect speech(tab).starts_with("I’ve mislaid my kettle.")
}

const bathtub_seen = "I saw no kettle in Crow Wood. Only my bathtub."
const bathtub_waits = "That’s my bathtub all right, but it can wait until after tea."

test "he says that the kettle's outer container can wait, once it's proved" {
  set_time_limit(120s)
  most: List<Str> = ["7.6.4.12.26", "8.8.4.12.22"]
  tab = open_hunt(2, most)
  expect report_from(tab, "Crow Wood") == bathtub_seen
  set_bookmarks(tab, 2, moves_on(2, most + ["9.2.1.1.14"]))
  expect report_from(tab, "Crow Wood") == "{bathtub_seen} {bathtub_waits}"
  set_bookmarks(tab, 2, moves_on(2, most + ["9.2.1.1.14", "5.1.8.4.15", "6.8.1.1.12"]))
  go(tab, "Crow Wood")
  expect tab.texts(css(".ending h2")) == ["Tea at last!"]
}

test "he tells of what can wait last of all, in sight even if the map was scrolled away" {
  set_time_limit(120s)
  (width, height) = each((390, 800), (1024, 600))
  tab = open_hunt(34, ["8.2.7.9.25", "8.4.8.1.11", "9.2.4.1.18", "9.4.4.8.22"])
  tab.resize(width, height)
  show_map(tab, width)
  for report in [
    "I saw no kettle in Crow Wood. Only my spoon and my bathtub. My spoon is home.",
    bathtub_seen,
  ] {
    tab.click("Crow Wood")
    tab.click(role(:tab, "pipe"))
    tab.scroll_by(css(".trails"), 0.0, 500.0)
    wait(4s)
    expect speech(tab) == "{report} {bathtub_waits}"
    expect is_in_sight(tab, css(".speech"), width, height)
  }
}

test "in a wild place he has a word for each proved thing, and elsewhere or for others he has none" {
  set_time_limit(240s)

  // The outer container is in a wild place in the first two, and at a neighbor's in the last.
  (seed, is_proved) = (each(10, 16, 4), each(true, false))
  diary = Diary(seed)
  steps = trail.all_steps(diary)

  // The hidings have no bookmarks, so he never finds the kettle.
  marked = steps.filter(step => {
    is_last = steps.last_where(it => it.move.possession == step.move.possession) == step
    step.move.to is not :inside(_) and (is_proved or not is_last)
  })

  tab = open_diary("/?diary={seed}")
  set_bookmarks(tab, seed, marked.map(step => step.moment))
  for site in sites.all {
    there = Possession.all.filter(it => sites.of(left_at(diary, it)) == site)
    if site == :home or there.is_empty() { continue }
    var expected = remarks.disappointment(site, there), ending = ""
    for thing in there {
      if not is_proved or site is not :wild(_) { continue }
      if Possession.all.any(it => left_at(diary, it) == :inside(thing)) {
        ending = " That’s my {thing.name} all right, but it can wait until after tea."
      } else {
        expected += " My {thing.name} is home."
      }
    }

    expect report_from(tab, site.label()) == expected + ending
  }
}
