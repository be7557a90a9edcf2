import test_tabs { BrowserTab, css, wait }
import ../diary/calendar { Span }
import ../helpers { bookmark, crumbs, every_move, in_entry, open_diary, set_bookmarks }

with test_tabs

// This fails if anything else is there.
fn press_middle(tab: BrowserTab, target: Str) {
  box = tab.bounding_box(target)
  tab.point_at(target, box.width / 2.0, box.height / 2.0)
  tab.pointer_down()
  tab.pointer_up()
  wait(4s)
}

test "a ribbon is as far down the book as its moment is through the diary" {
  tab = open_diary()
  bookmark(tab, "7.8.8.7.18")
  (edge, ribbon) = (tab.bounding_box(css(".book")), tab.bounding_box(css(".ribbon")))
  expect ((ribbon.y - edge.y) / edge.height).is_near(678.0 / 900.0, 0.05)
}

test "a press on the middle of either of two ribbons that are years apart opens its own year" {
  set_time_limit(120s)
  (width, height) = each((1280, 800), (390, 800))
  tab = open_diary()
  for day in ["1.3.2.4.5", "1.3.5.1.3"] { bookmark(tab, day) }
  tab.resize(width, height)
  (nightcap, kettle) = (css(".ribbon.ink-nightcap"), css(".ribbon.ink-kettle"))
  expect tab.bounding_box(nightcap).y < tab.bounding_box(kettle).y
  for (ribbon, year) in [(nightcap, "Year 22"), (kettle, "Year 25")] {
    press_middle(tab, ribbon)
    expect crumbs(tab).contains("> {year} >")
  }
}

test "however many ribbons there are, each is in its place and opens its own moment" {
  set_time_limit(240s)
  (seed, every_nth, width, height) =
    each((1, 1, 1280, 800), (1, 1, 390, 800), (1, 1, 844, 390), (2, 1, 568, 320), (3, 3, 1280, 800))
  moments = every_move(seed).chunks(every_nth).map(chunk => chunk[0])
  tab = open_diary("/?diary={seed}")
  tab.set_reduced_motion(true)
  set_bookmarks(tab, seed, moments)
  tab.resize(width, height)
  wait(1s)
  (book, ribbons) = (tab.bounding_box(css(".book")), tab.bounding_boxes(css(".ribbon")))
  places = moments.map(it => book.y + 20.0 + (book.height - 60.0) * F64(it) / 2_268_000.0)
  expect ribbons.size == moments.size

  // Going upward puts the next ribbon under the last one's tooltip.
  for i, ribbon in reverse ribbons {
    expect ribbon.x.is_near(book.x + book.width, 0.5) and ribbon.height >= 3.0
    expect book.y <= ribbon.y and ribbon.y + ribbon.height <= book.y + book.height
    if i > 0 {
      expect ribbons[i - 1].y + ribbons[i - 1].height < ribbon.y + 0.1
    }

    if places.count(it => it.is_near(places[i], 14.1)) == 1 {
      expect ribbon.y.is_near(places[i], 0.1) and ribbon.height.is_near(14.0, 0.1)
    }

    press_middle(tab, css(".ribbon:nth-child({i + 1})"))
    expect tab.is_visible(in_entry(Span.around(moments[i], :moment).reference(), ".bookmark"))
  }
}
