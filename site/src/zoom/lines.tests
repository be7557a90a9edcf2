import ../diary/diary { MomentNumber }

const fourth_century = Span { level: :century, index: 3 }

fn references(lines: [Line]) -> List<Text> { lines.map(line => line.span.reference()) }

test "at first there's a sentence for each century, with fine print under it" {
  lines = in_window(Camera {}, 11.0)
  expect references(lines) == ["1", "2", "3", "4", "5", "6", "7", "8", "9"]
  expect lines.all(line => line.scale == 1.0 and line.fine_print > 0.0 and not line.is_open)
}

test "partway in, small decades show between two centuries" {
  lines = in_window(Camera { zoom: 4.0 }, 4.5)
  expect references(lines) == ["1"] + List.filled_by(10, i => "1.{i + 1}") + ["2"]
  expect lines[1].scale.is_near(0.3, 1e-9) and not lines[1].is_legible()
}

test "an open summary stays at the top while its parts scroll by" {
  lines = in_window(Camera.opening(fourth_century).scrolled_by(5.0), 3.0)
  expect references(lines) == ["4", "4.4", "4.5", "4.6", "4.7"]
  expect lines[0].y == 0.0 and lines[0].is_open
}

test "a window has a few lines at every zoom" (moment: MomentNumber, steps_out: u8) {
  deepest = Camera.opening(Span.around(moment, :day))
  camera = deepest.zoomed_to(deepest.zoom / 1.05.powi(steps_out), 0.5).kept_within(10.0)

  // The emptiest has months that are four lines high, whose thirty days are still fine print.
  expect 3 <= in_window(camera, 10.0).size <= 102
}
