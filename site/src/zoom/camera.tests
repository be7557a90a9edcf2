import ../diary/diary { MomentNumber }

test "the diary opens on nine centuries, one under another" {
  camera = Camera {}
  expect (camera.level(), camera.open_span()) == (:century, whole_diary)
  expect camera.top_of(Span { level: :century, index: 3 }).is_near(3.42, 1e-9)
  expect Camera.opening(whole_diary) == camera
}

test "any span can be opened, in a window of any height" (moment: MomentNumber, window: u8) {
  span = Span.around(moment, each(Level.century, :decade, :year, :month, :day))
  camera = Camera.opening(span).kept_within(F64(window))
  expect camera.open_span() == span
  expect camera.top_of(span).is_near(0.0, 1e-6)
  expect camera.top_of(span.parts()[2]).is_near(3.28, 1e-6)
}

test "any moment opens in view, under its day, in any window" (moment: MomentNumber, spare: u8) {
  (span, window) = (Span.around(moment, :moment), 2.0 + F64(spare))
  camera = Camera.opening(span).kept_within(window)
  expect camera.open_span() == span.parent()
  expect 0.999 < camera.top_of(span) < window - 0.999
}

test "the sentence under the pointer stays there while zooming in" (moment: MomentNumber) {
  before = Camera.opening(Span.around(moment, each(Level.whole, :decade, :month)))
  y = each(0.5, 2.5, 7.4)
  after = before.zoomed_to(before.zoom * each(1.01, 3.0, 1e9), y)
  expect after.spot_at(y).span == before.spot_at(y).span
  expect after.spot_at(y).fraction.is_near(before.spot_at(y).fraction, 1e-6)
}

test "zooming stops at centuries and at moments" {
  expect Camera {}.zoomed_to(0.0, 3.0).zoom == closed_height
  expect Camera {}.zoomed_to(1e30, 3.0).height(:moment).is_near(closed_height, 1e-9)
}

test "scrolling stops at each end" {
  expect Camera {}.scrolled_by(-5.0).kept_within(6.0).top == 0.0
  expect Camera {}.scrolled_by(50.0).kept_within(6.0).top.is_near(4.26, 1e-9)
  expect Camera {}.scrolled_by(50.0).kept_within(20.0).top == 0.0
}
