import test_tabs { BrowserTab, TabStorageArea, css, role, wait }
import ./diary/calendar { Span }
import ./helpers {
  bookmark, crumbs, every_move, go, in_entry, open_diary, open_solved, set_bookmarks,
}

with test_tabs

fn trail_shown(tab: BrowserTab) -> List<Text> { tab.texts(css(".trail .plain")) }

test "a reader can follow a lead, and then the hints, down to a moment and bookmark it" {
  set_time_limit(120s)
  tab = open_diary()
  expect trail_shown(tab) == ["5 steps to find Try the first century"]
  go(tab, css(".trail .gap button"))
  for _ in 0..4 { go(tab, css(".entry:not(.open):has(.ink-kettle) .sentence")) }
  expect tab.has_text(in_entry("1.3.5.1.3.1", ".sentence"), "on Gull Sands")
  tab.click("Bookmark")
  expect trail_shown(tab) == ["Lost on Gull Sands Year 25", "4 steps to find Try year 172"]
}

test "a trail is in the order that it happened, whichever step was found first" {
  set_time_limit(120s)
  tab = open_diary()
  for day in ["4.5.10.10.17", "2.8.2.1.4"] { bookmark(tab, day) }
  expect trail_shown(tab) == [
    "1 step to find Try the first century",
    "Went to the Marsh Witch Year 172",
    "1 step to find Try year 256",
    "Came home Year 350",
    "1 step to find Try year 456",
  ]
  go(tab, "The kettle: Dusk, 17 Frost, Year 350")
  expect crumbs(tab).ends_with("Year 350 > Frost > The 17th")
  go(tab, css(".trail button", showing: "Marsh Witch"))
  expect crumbs(tab).ends_with("Year 172 > Thaw > The 4th")
}

test "the trail of something that's tucked away goes on with its container" {
  tab = open_diary()
  bookmark(tab, "5.6.6.10.28")
  tab.click("Follow the boot")
  expect trail_shown(tab) == [
    "2 steps to find Try the second century",
    "Had the kettle put in it Year 456",
    "4 steps to find Try year 504",
  ]
}

test "a bookmark shows its possession's trail, and a second press takes it out" {
  tab = open_diary()
  bookmark(tab, "1.6.10.4.14")
  expect tab.is_visible("The trail of the pipe") and tab.count(css(".ribbon")) == 1
  tab.click("Bookmark")
  expect trail_shown(tab) == ["5 steps to find Try the first century"]
  expect tab.count(css(".ribbon")) == 0
  tab.click(role(:tab, "trunk"))
  expect trail_shown(tab) == ["5 steps to find Try the second century"]
}

// This fails if anything else is there.
fn press_middle(tab: BrowserTab, target: Str) {
  box = tab.bounding_box(target)
  tab.point_at(target, box.width / 2.0, box.height / 2.0)
  tab.pointer_down()
  tab.pointer_up()
  wait(4s)
}

test "a ribbon is as far down the book as its moment is through the diary" {
  tab = open_diary()
  bookmark(tab, "7.8.8.7.18")
  (edge, ribbon) = (tab.bounding_box(css(".book")), tab.bounding_box(css(".ribbon")))
  expect ((ribbon.y - edge.y) / edge.height).is_near(678.0 / 900.0, 0.05)
}

test "a press on the middle of either of two ribbons that are years apart opens its own year" {
  set_time_limit(120s)
  (width, height) = each((1280, 800), (390, 800))
  tab = open_diary()
  for day in ["1.3.2.4.5", "1.3.5.1.3"] { bookmark(tab, day) }
  tab.resize(width, height)
  (nightcap, kettle) = (css(".ribbon.ink-nightcap"), css(".ribbon.ink-kettle"))
  expect tab.bounding_box(nightcap).y < tab.bounding_box(kettle).y
  for (ribbon, year) in [(nightcap, "Year 22"), (kettle, "Year 25")] {
    press_middle(tab, ribbon)
    expect crumbs(tab).contains("> {year} >")
  }
}

test "however many ribbons there are, each is in its place and opens its own moment" {
  set_time_limit(240s)
  (seed, every_nth, width, height) =
    each((1, 1, 1280, 800), (1, 1, 390, 800), (1, 1, 844, 390), (2, 1, 568, 320), (3, 3, 1280, 800))
  moments = every_move(seed).chunks(every_nth).map(chunk => chunk[0])
  tab = open_diary("/?diary={seed}")
  tab.set_reduced_motion(true)
  set_bookmarks(tab, seed, moments)
  tab.resize(width, height)
  wait(1s)
  (book, ribbons) = (tab.bounding_box(css(".book")), tab.bounding_boxes(css(".ribbon")))
  places = moments.map(it => book.y + 20.0 + (book.height - 60.0) * F64(it) / 2_268_000.0)
  expect ribbons.size == moments.size

  // Going upward puts the next ribbon under the last one's tooltip.
  for i, ribbon in reverse ribbons {
    expect ribbon.x.is_near(book.x + book.width, 0.5) and ribbon.height >= 3.0
    expect book.y <= ribbon.y and ribbon.y + ribbon.height <= book.y + book.height
    if i > 0 {
      expect ribbons[i - 1].y + ribbons[i - 1].height < ribbon.y + 0.1
    }

    if places.count(it => it.is_near(places[i], 14.1)) == 1 {
      expect ribbon.y.is_near(places[i], 0.1) and ribbon.height.is_near(14.0, 0.1)
    }

    press_middle(tab, css(".ribbon:nth-child({i + 1})"))
    expect tab.is_visible(in_entry(Span.around(moments[i], :moment).reference(), ".bookmark"))
  }
}

test "a short drag that starts on a bookmark doesn't take it out" {
  tab = open_diary()
  bookmark(tab, "5.6.6.10.28")
  wait(1s)
  tab.finger_down("Bookmark", 40.0, 20.0)
  tab.finger_move("Bookmark", 40.0, 7.0)
  wait(200ms)
  tab.finger_up()
  expect tab.count(css(".ribbon")) == 1
}

fn trail_title(tab: BrowserTab) -> Text { tab.texts(css(".trails h2")).join("") }

test "however a trail came to be on show, a reload changes nothing that's shown" {
  set_time_limit(120s)
  (seed, hiding) = each((1, "5.6.6.10.28"), (2, "5.1.8.4.15"))
  tab = open_solved(seed, [hiding])
  other = open_diary("/?diary={seed}")
  other.click(role(:tab, "trunk"))
  tab.visit("/?diary={seed}&at={if seed == 1 { "8.8.2.12.15" } else { "9.9.10.10.22" }}")
  for (target, thing) in [
    (copy "Follow the boot", "boot"), (css(".request"), "pipe"), (copy "Bookmark", "nightcap"),
    (role(:tab, "spoon"), "spoon"), (role(:tab, "kettle"), "kettle"),
  ] {
    tab.click(target)
    shown = tab.texts(css(".side, .book"))
    tab.reload()
    expect trail_title(tab) == "The trail of the {thing}"
      and tab.texts(css(".side, .book")) == shown
  }

  other.reload()
  expect trail_title(other) == "The trail of the trunk"
}

test "another diary starts with the kettle's trail, however it's reached, and a reload keeps that" {
  set_time_limit(120s)
  tab = open_solved(1, [])
  for way in ["ending", "back", "forward", "/", "/?diary=3"] {
    tab.click(role(:tab, "pipe"))
    match way {
      "ending" => for button in ["Show the ending again", "Search another diary"] {
        go(tab, button)
      }
      "back" => tab.back()
      "forward" => tab.forward()
      else => tab.visit(way)
    }

    expect trail_title(tab) == "The trail of the kettle"
    tab.reload()
    expect trail_title(tab) == "The trail of the kettle"
  }

  tab.click(role(:tab, "pipe"))
  for address in ["/", "/?diary=3"] { tab.visit(address) }
  expect trail_title(tab) == "The trail of the kettle"
}

test "a trail can be chosen though the browser won't keep it, and that needs no warning" {
  tab = open_diary()
  tab.set_storage_full(true)
  tab.click(role(:tab, "pipe"))
  expect trail_title(tab) == "The trail of the pipe" and not tab.is_visible(role(:alert))
}
