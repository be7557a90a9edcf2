import test_tabs { BrowserTab, TabStorageArea, css, role }
import ./helpers {
  bookmark, file_of, forget, go, home_now, left_in_store, nightcap_lost, offer_shown, open_diary,
  open_hunt, open_solved, report_from,
}

with test_tabs

// The damaged entries below have a `#` wherever one of these is to go.
const kinds_of_junk: List<Text> = [
  "-5",
  "2268000",
  "1.5",
  "1e999",
  "NaN",
  "null",
  `"\ud800"`,
  "[]",
  `{}`,
  "[".repeat(300) + "]".repeat(300),
]

test "bookmarks that can't be read don't stop the hunt" {
  tab = open_diary()
  tab.store(
    each(TabStorageArea.local, :unsent),
    "notes",
    each(`{"1": {"bookmarks": [-5]}}`, `[[1, {"bookmarks": [-5]}]]`),
  )
  bookmark(tab, "2.8.2.1.4")
  expect tab.count(css(".ribbon")) == 1
}

// How many ribbons the open diary has, and whether it's solved.
fn progress_shown(tab: BrowserTab) -> (Int, Bool) {
  (tab.count(css(".ribbon")), tab.has_text(css(".speech"), "Tea at last!"))
}

fn progress_in(tab: BrowserTab, seed: Int) -> (Int, Bool) {
  tab.visit("/?diary={seed}")
  progress_shown(tab)
}

test "a bad bookmark and a bad entry cost nothing else, even after the next change" {
  set_time_limit(120s)
  tab = open_diary()
  first = `[1,{"bookmarks":[1148682,1707419],"is_kettle_found":true}]`
  others = `[2,{"bookmarks":[1026371,-5]}],[3,"fum"]`
  tab.store(each(TabStorageArea.unsent, :local), "notes", "[{first},{others}]")
  expect [1, 2, 3].map(seed => progress_in(tab, seed)) == [(2, true), (1, false), (0, false)]
  bookmark(tab, "2.8.2.1.4")
  expect [1, 2, 3].map(seed => progress_in(tab, seed)) == [(3, true), (1, false), (0, false)]
}

const second_solved = `[2,{"bookmarks":[1026371,1436477],"is_kettle_found":true}]`

// Each of these says as much as `second_solved`.
const damaged_bookmarks: List<Text> = [
  `#,` + second_solved + `,#`,
  `[#,#],[#,{"bookmarks":[1148682]}],[3,#],` + second_solved,
  second_solved + `,[2,#],[2,{"bookmarks":#,"is_kettle_found":#}]`,
  second_solved + `,[3,{"bookmarks":#,"bookmarks":#}]`,
  `[2,{"bookmarks":[#,1026371,#,1436477,#],"is_kettle_found":true,"fum":#},#]`,
  `[2,{"bookmarks":#,"is_kettle_found":true}],`
    + `[2,{"bookmarks":[1026371,1436477],"is_kettle_found":#}]`,
]

test "whatever can't be read, wherever it's saved, all the rest of the bookmarks are kept" {
  set_time_limit(240s)
  area = each(TabStorageArea.unsent, :local)
  (one, two) = (open_diary("/?at=2.8.2.1.4"), open_diary("/?diary=2"))
  for junk in kinds_of_junk {
    for damaged in damaged_bookmarks {
      one.store(:unsent, "notes", none)
      one.store(area, "notes", `[[1,{"bookmarks":[1707419]}],` + damaged.replace("#", junk) + "]")
      expect (progress_shown(one), progress_shown(two)) == ((1, false), (2, true))
      one.click("Bookmark")
      expect (progress_shown(one), progress_shown(two)) == ((2, false), (2, true))
    }
  }
}

test "an entry that can't be read doesn't hide what an earlier release saved for its diary" {
  tab = open_diary()
  tab.store(:local, "notes", "[{second_solved}]")
  tab.store(:unsent, "notes", each(`[[2,"fum"]]`, `[[2]]`, "fum"))
  expect progress_in(tab, 2) == (2, true)
}

// Each of these says that the pipe was picked up in the third diary.
const damaged_pickups: List<Text> = [
  `#,[#,#],[3,#],[3,{"taken":["pipe"]}],[1,{"taken":#}]`,
  `[3,{"taken":[#,"pipe",#,"pipe"],"fum":#}]`,
  `[3,{"taken":["pipe"]}],[3,{"taken":#}]`,
]

test "whatever can't be read, all the other pickups are kept" {
  set_time_limit(240s)
  tab = open_hunt(3, ["9.1.5.5.7"])
  damaged = damaged_pickups[each(0..3)]
  for junk in kinds_of_junk {
    forget(tab, 3, [:pickup(:spoon)])
    tab.store(:unsent, "pickups", "[{damaged.replace("#", junk)}]")
    expect report_from(tab, "Black Mere")
      == "I saw no kettle by the Black Mere. Only my spoon. My spoon is home."
    expect report_from(tab, "Home")
      == "I saw no kettle at home. Only my spoon, my pipe and my nightcap."
  }
}

// Each of these has a demand for the bathtub, an offer for the pipe, and the fiddle fetched.
const damaged_recoveries: List<Text> = [
  `#,[#,#],[1,#],[1,{"demanded":["bathtub"],"offers":[["pipe",2216299]],"fetched":["fiddle"]}]`,
  `[1,{"demanded":[#,"bathtub"],"fetched":[#,"fiddle",#,"fiddle"],"fum":#,`
    + `"offers":[#,[#,1],["pipe",2216299],["pipe",#]]}]`,
  `[1,{"demanded":["bathtub"],"offers":#,"fetched":["fiddle"]}],`
    + `[1,{"demanded":#,"offers":[["pipe",2216299]],"fetched":#}]`,
]

test "whatever can't be read, all the other demands, offers and fetchings are kept" {
  set_time_limit(240s)
  tab = open_solved(1, [nightcap_lost])
  damaged = damaged_recoveries[each(0..3)]
  for junk in kinds_of_junk {
    forget(tab, 1, [:demand(:bathtub), :fetching(:fiddle, 0), :fetching(:nightcap, 1)])
    tab.store(:unsent, "recoveries", "[{damaged.replace("#", junk)}]")
    expect home_now(tab) == [:kettle, :spoon, :fiddle, :trunk]
    go(tab, "Salt Caves")
    expect home_now(tab) == [:kettle, :spoon, :fiddle, :nightcap, :trunk]
    expect left_in_store(tab) == "43, 75, 71, 67, 61"
    tab.click(role(:tab, "bathtub"))
    expect offer_shown(tab) == "No offer yet"
    tab.click(role(:tab, "pipe"))
    expect offer_shown(tab).contains("six sheep")
  }
}

// The text is written out, since it's what readers will have saved.
test "a win that can't be read costs no other" {
  set_time_limit(120s)
  tab = open_solved(1, [])
  tab.store_file(file_of(1, :fetching(:pipe, 1)), `{"seed":1,"prize":{"fetching":["pipe",1]}}`)
  for junk in ["", "-5", "null", `{"seed":1}`, `{"seed":1,"prize":{"fetching":["fum",0]}}`] {
    tab.store_file(file_of(1, :fetching(:fiddle, 0)), junk)
    tab.reload()
    expect home_now(tab) == [:kettle, :spoon, :pipe, :trunk]
  }
}
