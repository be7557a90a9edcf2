import ../diary/diary { Diary }
import ./trail { all_steps }

fn spans(moments: [MomentNumber]) -> List<(Int, Int)> {
  lay_out(moments, 100).map(ribbon => (ribbon.top, ribbon.bottom))
}

expect spans([]) == []

test "a bunch spreads evenly about its place, but not off the end of the edge" {
  expect spans([1000, 1020]) == [(960, 1060), (1060, 1160)]
  expect spans([0, 20]) == [(0, 100), (100, 200)]
}

test "a bunch that's hemmed in grows thinner, and its neighbors stay put" {
  expect spans([900, 1000, 1020, 1120]) == [(900, 1000), (1000, 1060), (1060, 1120), (1120, 1220)]
}

// That's a phone on its side, where a ribbon's 14 pixels are an eighteenth of the edge.
test "with every move bookmarked, each ribbon is thick enough to see and press" {
  moments = all_steps(Diary(each(1..=200))).map(step => step.moment)
  expect lay_out(moments, 126_000).all(ribbon => ribbon.bottom - ribbon.top >= 126_000 * 3 / 14)
}
