import test_tabs { BrowserTab, TabStorageArea, css, open_tab, role, wait }
import ./diary/cast { Possession }
import ./diary/diary { Diary }
import ./helpers {
  bookmark, boot_hidden, crumbs, every_move, go, kettle_hidden, open_diary, report_from,
  set_bookmarks, speech,
}

with test_tabs

const bathtub_last_seen = "9.9.7.1.26"

test "the giant guides the reader from the kettle to the boot to the bathtub, and has his tea" {
  set_time_limit(120s)
  tab = open_diary()
  expect speech(tab).starts_with("I’ve mislaid my kettle.")
  bookmark(tab, kettle_hidden)
  expect speech(tab).starts_with("Inside my boot!")
  bookmark(tab, boot_hidden)
  expect speech(tab).starts_with("Inside my bathtub!")
  bookmark(tab, bathtub_last_seen)
  expect speech(tab).contains("Point to the place on the map")
  go(tab, "Troll’s Bridge")
  expect tab.texts(css(".ending li")) == [
    "In year 456 the kettle went into the boot.",
    "In year 678 the boot went into the bathtub.",
    "In year 887 the bathtub went to the Bridge Troll.",
  ]
  tab.click("Keep reading")
  expect not tab.is_visible(role(:dialog))
  tab.reload()
  expect speech(tab).starts_with("Tea at last!")
}

test "a bookmark on an earlier move of the kettle has him ask for its last" {
  tab = open_diary()
  bookmark(tab, "1.3.5.1.3")
  expect speech(tab)
    == "Ah, I remember that. But where did my kettle go last of all? Look for its last doodle."
}

test "he reports what he sees on a fruitless walk, until there's a new bookmark" {
  tab = open_diary("/?at={kettle_hidden}")
  go(tab, "Crow Wood")
  expect speech(tab) == "No kettle in Crow Wood, nor anything else of mine."
  go(tab, "Home")
  expect speech(tab) == "I saw no kettle at home. Only my spoon and my trunk."
  go(tab, "Troll’s Bridge")
  expect speech(tab) == "I saw no kettle at the Bridge Troll’s. Only my bathtub."
  tab.click("Bookmark")
  expect speech(tab).starts_with("Inside my boot!")
}

test "he can be sent somewhere else on the way" {
  tab = open_diary()
  for day in [kettle_hidden, boot_hidden] { bookmark(tab, day) }
  tab.click("Troll’s Bridge")
  go(tab, "Salt Caves")
  expect speech(tab) == "I saw no kettle in the Salt Caves. Only my nightcap."
  expect not tab.is_visible(role(:dialog))
}

test "another diary starts afresh, and a walk that was begun in one doesn't end in the other" {
  set_time_limit(120s)
  tab = open_diary()
  for day in [kettle_hidden, boot_hidden] { bookmark(tab, day) }
  go(tab, "Troll’s Bridge")
  go(tab, "Search another diary")
  expect tab.address() == "/?diary=2&at=" and crumbs(tab) == "All 900 years"
  expect speech(tab).starts_with("I’ve mislaid") and tab.is_visible("The trail of the kettle")
  tab.click("Troll’s Bridge")
  tab.back()
  wait(4s)
  expect not tab.is_visible(role(:dialog)) and tab.count(css(".ribbon")) == 2
}

test "the diary after the last is the first, whose title has no number" {
  set_time_limit(120s)
  tab = open_diary()
  for day in ["5.3.8.11.7", "6.9.7.11.7"] { bookmark(tab, day, seed: 999_999) }
  expect tab.texts(css("h1")) == ["The Giant’s Diary No. 999999"]
  go(tab, "Dragon’s Lair")
  go(tab, "Search another diary")
  expect tab.address() == "/?diary=1&at=" and crumbs(tab) == "All 900 years"
  expect tab.texts(css("h1")) == ["The Giant’s Diary"]
}

test "he stops short of the kettle while either hiding has no bookmark" {
  set_time_limit(120s)
  (kept, taken_out) = each((kettle_hidden, boot_hidden), (boot_hidden, kettle_hidden))
  tab = open_diary()
  for day in [kept, bathtub_last_seen, taken_out] { bookmark(tab, day) }
  tab.click("Bookmark")
  expect tab.count(css(".ribbon")) == 2
  go(tab, "Troll’s Bridge")
  expect speech(tab) == "I saw no kettle at the Bridge Troll’s. Only my bathtub."
  expect not tab.is_visible(role(:dialog))
  tab.click("Bookmark")
  go(tab, "Troll’s Bridge")
  expect tab.is_visible(role(:dialog))
}

// Wins the first diary's hunt, and closes the ending.
fn find_kettle(tab: BrowserTab) {
  for day in [kettle_hidden, boot_hidden] { bookmark(tab, day) }
  go(tab, "Troll’s Bridge")
  tab.click("Keep reading")
}

test "a kettle that's been found stays at home, whatever happens to the bookmarks" {
  set_time_limit(120s)
  tab = open_diary()
  find_kettle(tab)
  if each(false, true) {
    for day in [kettle_hidden, boot_hidden] { bookmark(tab, day) }
    tab.reload()
    expect tab.count(css(".ribbon")) == 0
  }

  expect report_from(tab, "Home") == "I saw my kettle, my spoon and my trunk at home."
  expect report_from(tab, "Crow Wood") == "I saw nothing of mine in Crow Wood."
  expect report_from(tab, "Troll’s Bridge")
    == "I saw my bathtub at the Bridge Troll’s. "
      + "I can’t claim the bathtub: three of its moves are missing from the bookmarks."
  expect not tab.is_visible(role(:dialog))
}

test "in a solved diary, he names just what's in the open at each spot, and the kettle at home" {
  set_time_limit(120s)
  (seed, is_bookmarked) = each((1, false), (2, true), (999_999, true))
  today = Diary(seed).lore(moment_count)
  tab = open_diary("/?diary={seed}")
  set_bookmarks(tab, seed, every_move(seed).filter(_ => is_bookmarked), is_kettle_found: true)
  for site in sites.all {
    // He goes on to say what he did about them. Home comes first, before anything is fetched.
    report = report_from(tab, site.label())
    (said, _) = report.cut_text(". ")
    there = Possession.all.filter(thing => {
      if thing == :kettle { site == :home } else { sites.of(today.whereabouts(thing)) == site }
    })

    expect Possession.all.filter(thing => said.contains(thing.name)) == there
    expect said.contains("nothing") == there.is_empty() and said.contains(remarks.at(site))
    expect not report.lower_ascii().contains("no kettle") and not tab.is_visible(role(:dialog))
  }
}

test "he stops saying that the kettle is missing when another tab finds it, of any release" {
  set_time_limit(120s)
  tab = open_diary()
  bookmark(tab, kettle_hidden)
  expect report_from(tab, "Home").contains("no kettle")
  is_walking = each(false, true)
  if is_walking { tab.click("Home") }
  solved = `[[1,{"bookmarks":[1148682],"is_kettle_found":true}]]`
  tab.store(each(TabStorageArea.unsent, :local), "notes", solved)
  wait(4s)
  expect speech(tab).starts_with(if is_walking { "I saw my kettle" } else { "Tea at last!" })
}

test "finding the kettle changes no passage, no trail and nothing that's at hand" {
  set_time_limit(120s)
  (solved, unsolved) = (open_diary(), open_tab("/", browser: "another"))
  find_kettle(solved)
  for day in [kettle_hidden, boot_hidden] { bookmark(unsolved, day) }
  for reference in ["", "9.10.10.12.30", bathtub_last_seen] {
    for tab in [solved, unsolved] { tab.visit("/?at={reference}") }
    for part in [".entry", ".trail li"] {
      expect solved.texts(css(part)) == unsolved.texts(css(part))
    }

    expect solved.count(css(".at-hand svg")) == 2
    expect solved.count(css(".at-hand :is(.ink-spoon, .ink-trunk)")) == 2
  }
}

test "a solved diary has a button that shows the ending again, and no other diary does" {
  set_time_limit(120s)
  encore = "Show the ending again"
  tab = open_diary()
  expect not tab.is_visible(encore)
  find_kettle(tab)
  for day in [kettle_hidden, boot_hidden] { bookmark(tab, day) }
  tab.reload()
  tab.click(encore)
  expect tab.texts(css(".ending li")) == [
    "In year 456 the kettle went into the boot.",
    "In year 678 the boot went into the bathtub.",
    "In year 887 the bathtub went to the Bridge Troll.",
  ]
  go(tab, "Search another diary")
  expect not tab.is_visible(encore)
  expect report_from(tab, "Home") == "I saw no kettle at home. Only my spoon."
}
