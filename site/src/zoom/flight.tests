import ../diary/calendar { Span }
import ../diary/diary { MomentNumber }

fn frames(flight: Flight) -> List<Camera> {
  List.filled_by(3000, i => F64(i) / 1000.0).filter_map(seconds => flight.camera_after(seconds))
}

test "a flight starts where the reader is, and lands without a jump" (
  start: (MomentNumber, Level),
  end: (MomentNumber, Level),
) {
  from = Camera.opening(Span.around(start.0, start.1))
  to = Camera.opening(Span.around(end.0, end.1))
  flight = Flight(from, to)
  expect flight.camera_after(3.0) is none
  shown = frames(flight)
  for (frame, camera) in [(shown[0], from), (shown[shown.size - 1], to)] {
    // The diary ends just below its last few moments.
    y = min(4.5, camera.height(:whole) - camera.top)
    expect frame.y_of(camera.spot_at(y)).is_near(y, 0.01)
  }
}

test "a sentence that's opened glides up to the top, and never leaves the window" {
  sixth = Span { level: :century, index: 5 }
  tops = frames(Flight(Camera {}, Camera.opening(sixth))).map(camera => camera.top_of(sixth))
  expect tops.all(top => -0.001 < top < 5.701)
  expect tops.sorted_by(top => -top) == tops
}

test "a flight between distant days goes by way of the centuries" {
  flight =
    Flight(Camera.opening(Span.around(0, :day)), Camera.opening(Span.around(2_000_000, :day)))
  expect frames(flight).any(camera => camera.level() == :century)
}
