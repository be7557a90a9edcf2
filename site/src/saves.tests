// What's saved and where, as the reader's tabs and earlier releases see it. Saved text is written
// out wherever it stands for what real readers have.
//
// The tests about a crash only look at where things are kept. test/many-tabs.mjs kills a browser.
import json
import test_tabs { TabStorageArea, css, role, wait }
import ./diary/cast { Possession }
import ./helpers {
  bookmark, boot_hidden, caves_empty, go, home_now, in_entry, is_saved, is_still_hunting,
  kettle_hidden, left_in_store, moment_at, moves_on, nightcap_lost, nightcap_taken, offer,
  offer_shown, open_diary, open_hunt, open_solved, pipe_haul, pipe_offered, report_from,
  set_bookmarks, speech,
}

with test_tabs

// Where each thing is saved.

test "all of a hunt is saved where it outlasts a crash" {
  set_time_limit(120s)
  tab = open_diary()
  for day in [kettle_hidden, boot_hidden] { bookmark(tab, day) }
  go(tab, "Troll’s Bridge")
  expect tab.stored_keys(:local) == [] and tab.stored_keys(:session) == ["trail"]
  expect tab.stored(:unsent, "notes")
    == `[[1,{"bookmarks":[1148682,1707419],"is_kettle_found":false}]]`
  expect is_saved(tab, 1, :kettle)
}

test "a hunt in the second diary is saved for that diary alone" {
  set_time_limit(120s)
  tab = open_diary()
  for day in ["5.1.8.4.15", "6.8.1.1.12"] { bookmark(tab, day, seed: 2) }
  go(tab, "Crow Wood")
  tab.reload()
  expect speech(tab).starts_with("Tea at last!") and tab.count(css(".ribbon")) == 2
  tab.visit("/")
  expect speech(tab).starts_with("I’ve mislaid") and tab.count(css(".ribbon")) == 0
}

test "a pickup is saved for its diary, where it outlasts a crash and no earlier release looks" {
  set_time_limit(120s)
  tab = open_hunt(1, [nightcap_lost])
  go(tab, "Crow Wood")
  expect not is_saved(tab, 1, :pickup(:nightcap))
  go(tab, "Salt Caves")
  expect is_saved(tab, 1, :pickup(:nightcap))
  expect tab.stored_keys(:unsent) == ["notes"] and tab.stored_keys(:local) == []
  tab.store(:unsent, "notes", "fum")
  tab.reload()
  expect report_from(tab, "Salt Caves") == caves_empty and is_still_hunting(tab)

  // The spoon is in a wild place in both of these.
  tab.visit("/?diary=3")
  set_bookmarks(tab, 3, moves_on(3, ["9.1.5.5.7"]))
  expect report_from(tab, "Black Mere").ends_with("My spoon is home.")
  tab.visit("/?diary=11")
  expect report_from(tab, "Black Mere") == "I saw no kettle by the Black Mere. Only my spoon."
  tab.visit("/")
  expect report_from(tab, "Salt Caves") == caves_empty
}

test "demands, offers and fetchings are saved for their diary, where they outlast a crash" {
  set_time_limit(120s)
  tab = open_solved(1, ["9.8.3.5.18", nightcap_lost])
  for landmark in ["Salt Caves", "Dragon’s Lair"] { go(tab, landmark) }
  expect is_saved(tab, 1, :fetching(:nightcap, 0)) and is_saved(tab, 1, :demand(:pipe))
  offer(tab, "pipe", pipe_haul)
  expect tab.stored_keys(:local) == []
  expect tab.stored(:unsent, "recoveries")
    == `[[1,{"demanded":["pipe"],"offers":[["pipe",2216299]],"fetched":["nightcap"]}]]`

  // An earlier release saves a found kettle like this.
  tab.store(:unsent, "notes", `[[1,{"is_kettle_found":true}],[2,{"is_kettle_found":true}]]`)
  expect home_now(tab).has(:nightcap) and offer_shown(tab).contains("six sheep")
  tab.visit("/?diary=2")
  expect home_now(tab) == [:kettle, :spoon]
}

test "a fetched thing stays at home, whatever becomes of the saved bookmarks" {
  tab = open_solved(1, [nightcap_lost])
  go(tab, "Salt Caves")
  tab.store(:unsent, "notes", "fum")
  tab.reload()
  expect report_from(tab, "Salt Caves") == "I saw nothing of mine in the Salt Caves."
}

// Several tabs at once.

test "two tabs keep each other's bookmarks, and another diary has none of them" {
  (first, second) = (open_diary("/?at=2.8.2.1.4"), open_diary("/?at=4.5.10.10.17"))
  first.click("Bookmark")
  second.click("Bookmark")
  first.reload()
  expect first.count(css(".ribbon")) == 2 and second.count(css(".ribbon")) == 2
  first.visit("/?diary=2")
  expect first.count(css(".ribbon")) == 0
}

test "tabs that send him at once pick a thing up once, and keep each other's pickups" {
  set_time_limit(120s)
  first = open_hunt(34, ["9.4.4.8.22", "6.5.7.3.20", "9.10.3.8.17"])
  (second, third) = (open_diary("/?diary=34"), open_diary("/?diary=34"))
  first.click("Crow Wood")
  second.click("Crow Wood")
  go(third, "Salt Caves")
  for tab in [first, second, third] {
    expect report_from(tab, "Home") == "I saw no kettle at home. Only my spoon and my pipe."
  }

  expect Possession.all.filter(thing => is_saved(first, 34, :pickup(thing))) == [:spoon, :pipe]
}

test "tabs that send him at once pay once, and keep each other's fetchings" {
  set_time_limit(120s)
  first = open_solved(1, ["9.8.3.5.18", nightcap_lost], recovery: pipe_offered)
  (second, third) = (open_diary(), open_diary())
  first.click("Dragon’s Lair")
  second.click("Dragon’s Lair")
  go(third, "Salt Caves")
  for tab in [first, second, third] {
    expect left_in_store(tab) == "37, 75, 77, 67, 61"
    expect home_now(tab) == [:kettle, :spoon, :pipe, :nightcap, :trunk]
  }
}

// What earlier releases saved, and still may.

// These numbers and this address are as a reader of the first release would have kept them.
test "old bookmarks and an old link still lead to the second diary's kettle" {
  set_time_limit(120s)
  tab = open_diary()
  saved = `[[2,{"bookmarks":[1026371,1436477,2041297],"is_kettle_found":false}]]`
  tab.store(:local, "notes", saved)
  tab.visit("/?diary=2&at=5.1.8.4.15")
  expect tab.has_text(in_entry("5.1.8.4.15.4", ".sentence"), "Tucked my kettle inside my boot")
  expect tab.attribute("Bookmark", "aria-pressed") == "true" and tab.count(css(".ribbon")) == 3
  go(tab, "Crow Wood")
  expect tab.texts(css(".ending li")) == [
    "In year 408 the kettle went into the boot.",
    "In year 571 the boot went into the bathtub.",
    "In year 811 the bathtub was left in Crow Wood.",
  ]
  tab.reload()
  expect tab.count(css(".ribbon")) == 3
}

test "an earlier release's bookmarks are kept through a change, and one that's taken out stays out" {
  set_time_limit(120s)
  tab = open_diary()
  earlier = `[[1,{"bookmarks":[1148682],"is_kettle_found":true}],[2,{"bookmarks":[1026371]}]]`
  tab.store(:local, "notes", earlier)
  for (day, count) in [("2.8.2.1.4", 2), ("5.6.6.10.28", 1), ("2.8.2.1.4", 0)] {
    bookmark(tab, day)
    tab.reload()
    expect tab.count(css(".ribbon")) == count and tab.has_text(css(".speech"), "Tea at last!")
  }

  tab.visit("/?diary=2")
  expect tab.count(css(".ribbon")) == 1
}

test "a diary that the first release solved has things to fetch too" {
  tab = open_diary()
  tab.store(:local, "notes", `[[1,{"bookmarks":[],"is_kettle_found":true}]]`)
  bookmark(tab, nightcap_lost)
  expect report_from(tab, "Salt Caves").contains("My nightcap is home.")
}

test "a pickup stays at home, whatever an earlier release saves after tea" {
  tab = open_hunt(1, [nightcap_lost])
  go(tab, "Salt Caves")
  fetched = each(`["pipe"]`, `["pipe","nightcap"]`)
  tab.store(:unsent, "recoveries", `[[1,{"fetched":` + fetched + "}]]")
  expect report_from(tab, "Salt Caves") == "I saw nothing of mine in the Salt Caves."
  expect home_now(tab) == [:kettle, :spoon, :pipe, :nightcap, :trunk]
  expect left_in_store(tab) == "37, 75, 77, 67, 61"
}

test "a walk saves nothing where an earlier release does, so that can't undo a payment" {
  set_time_limit(120s)
  offered = json.fill(`{"offers":[["pipe",?]],"fetched":["fiddle"]}`, moment_at(pipe_haul))
  tab = open_solved(1, ["9.8.3.5.18"], recovery: offered)
  slots = tab.stored_keys(:unsent).map(key => (key, tab.stored(:unsent, key)))
  go(tab, "Dragon’s Lair")
  expect tab.stored_keys(:unsent).map(key => (key, tab.stored(:unsent, key))) == slots
  tab.store(:unsent, "notes", none)
  tab.store(:unsent, "recoveries", `[[1,{"fetched":["nightcap"]}]]`)
  tab.reload()
  expect home_now(tab) == [:kettle, :spoon, :pipe, :fiddle, :nightcap, :trunk]
  expect left_in_store(tab) == "37, 75, 71, 67, 61"
}

// A browser that won't save.

test "he tells the truth about a pickup that the browser won't save" {
  tab = open_hunt(1, [nightcap_lost])
  tab.set_storage_full(true)
  expect report_from(tab, "Salt Caves") == nightcap_taken
  expect report_from(tab, "Salt Caves") == caves_empty
}

test "he tells the truth about a payment that the browser won't save" {
  tab = open_solved(1, ["9.8.3.5.18"], recovery: pipe_offered)
  tab.set_storage_full(true)
  expect report_from(tab, "Dragon’s Lair").contains("I paid six sheep, and my pipe is home.")
  expect left_in_store(tab) == "37, 75, 77, 67, 61"
}
