import test_tabs { BrowserTab, css, role }
import ./helpers { go, in_entry, open_diary, open_solved, pipe_haul }

with test_tabs

fn trail_title(tab: BrowserTab) -> Text { tab.texts(css(".trails h2")).join("") }

test "however a trail came to be on show, a reload changes nothing that's shown" {
  set_time_limit(120s)
  (seed, hiding) = each((1, "5.6.6.10.28"), (2, "5.1.8.4.15"))
  tab = open_solved(seed, [hiding])
  other = open_diary("/?diary={seed}")
  other.click(role(:tab, "trunk"))
  tab.visit("/?diary={seed}&at={if seed == 1 { "8.8.2.12.15" } else { "9.9.10.10.22" }}")
  for (target, thing) in [
    (copy "Follow the boot", "boot"), (css(".request"), "pipe"), (copy "Bookmark", "nightcap"),
    (role(:tab, "spoon"), "spoon"), (role(:tab, "kettle"), "kettle"),
  ] {
    tab.click(target)
    shown = tab.texts(css(".side, .book"))
    tab.reload()
    expect trail_title(tab) == "The trail of the {thing}"
      and tab.texts(css(".side, .book")) == shown
  }

  other.reload()
  expect trail_title(other) == "The trail of the trunk"
}

test "a reload keeps the trail and its Offer buttons, and a new tab starts with the kettle's" {
  set_time_limit(120s)
  tab = open_solved(1, ["9.8.3.5.18"])
  go(tab, "Dragon’s Lair")
  tab.click(role(:tab, "pipe"))
  tab.visit("/?at=9.8.10.6.25")
  tab.reload()
  expect tab.is_visible("The trail of the pipe") and tab.is_visible(in_entry(pipe_haul, ".offer"))
  other = open_diary(tab.address())
  expect other.is_visible("The trail of the kettle") and other.count(css(".offer")) == 0
}

test "another diary starts with the kettle's trail, however it's reached, and a reload keeps that" {
  set_time_limit(120s)
  tab = open_solved(1, [])
  for way in ["ending", "back", "forward", "/", "/?diary=3"] {
    tab.click(role(:tab, "pipe"))
    match way {
      "ending" => for button in ["Show the ending again", "Search another diary"] {
        go(tab, button)
      }
      "back" => tab.back()
      "forward" => tab.forward()
      else => tab.visit(way)
    }

    expect trail_title(tab) == "The trail of the kettle"
    tab.reload()
    expect trail_title(tab) == "The trail of the kettle"
  }

  tab.click(role(:tab, "pipe"))
  for address in ["/", "/?diary=3"] { tab.visit(address) }
  expect trail_title(tab) == "The trail of the kettle"
}

test "a trail can be chosen though the browser won't keep it, and that needs no warning" {
  tab = open_diary()
  tab.set_storage_full(true)
  tab.click(role(:tab, "pipe"))
  expect trail_title(tab) == "The trail of the pipe" and not tab.is_visible(role(:alert))
}
