// Where each sentence goes, at any zoom.
//
// The diary is one long scroll. Each span has a band of it, with its own sentence at the top, and
// its parts share what's left. A sentence grows until it's one line high, and after that only the
// space under it does. So zooming in pushes sentences apart, and finer ones grow between them.
//
// All lengths here are in lines.
import ../diary/calendar { Level, Span, whole_diary }

// A closed passage leaves a little room, to show that there's more between the lines.
pub const closed_height = 1.14

// A sentence that's smaller than this is seen, but not read.
pub const legible_height = 0.6

// This is room for a heading, a sentence and a peep at the next.
pub const least_window_height = 2.5

// `zoom` is the height of a century, and `top` is how much of the scroll is above the window.
pub data Camera { zoom: F64 = closed_height, top: F64 = 0.0 }

// A point that's `fraction` of the way down a span's sentence.
pub data Spot { span: Span, fraction: F64 }

// The zoom at which this level's passages are full size, and closed.
pub fn zoom_to_read(level: Level) -> F64 { zoom_where(level, closed_height) }

fn zoom_where(level: Level, height: F64) -> F64 {
  match level.coarser() {
    none | some(:whole) => height
    some(above) => zoom_where(above, 1.0 + height * F64(above.part_count))
  }
}

// Puts the span's sentence at the top of the window, with its parts under it. A moment has no
// parts, so its day is opened with the moment first, where any window has room for it.
pub fn Camera.opening(span: Span) -> Camera {
  parts = span.level.finer() else {
    day = Camera.opening(Span.around(span.start(), :day))
    return day.scrolled_by(day.top_of(span) - 1.0)
  }

  zoom = zoom_to_read(parts)
  Camera { zoom, top: Camera { zoom }.top_of(span) }
}

// Whether they differ by no more than rounding.
pub fn Camera.is_near(self, other: Camera) -> Bool {
  @zoom == other.zoom and @top.is_near(other.top, 1e-6)
}

// The height of a band.
pub fn Camera.height(self, level: Level) -> F64 {
  match level.coarser() {
    none => @zoom * F64(level.part_count)
    some(:whole) => @zoom
    some(above) => max(@height(above) - 1.0, 0.0) / F64(above.part_count)
  }
}

pub fn Camera.sentence_height(self, level: Level) -> F64 {
  if level == :whole { 0.0 } else { min(@height(level), 1.0) }
}

// How far the span's band is below the top of the window.
pub fn Camera.top_of(self, span: Span) -> F64 {
  parent = span.parent() else return -@top
  @top_of(parent) + @sentence_height(parent.level) + F64(span.position()) * @height(span.level)
}

pub fn Camera.y_of(self, spot: Spot) -> F64 {
  @top_of(spot.span) + spot.fraction * @sentence_height(spot.span.level)
}

pub fn Camera.spot_at(self, y: F64) -> Spot {
  var span = whole_diary
  var offset = max(y + @top, 0.0)
  while offset >= @sentence_height(span.level) and span.level.finer() is some(finer) {
    height = @height(finer)
    if height == 0.0 { break }
    offset -= @sentence_height(span.level)
    position = (offset / height).floor().to_int_clamped(0, span.level.part_count - 1)
    offset -= F64(position) * height
    span = span.parts()[position]
  }

  Spot { span, fraction: min(offset / @sentence_height(span.level), closed_height) }
}

// The finest level that can be read.
pub fn Camera.level(self) -> Level {
  Level.all.last_where(level => @height(level) >= legible_height) else :century
}

// The span whose parts are being read.
pub fn Camera.open_span(self) -> Span {
  Span.around(@spot_at(0.5).span.start(), @level().coarser() else :whole)
}

// The camera at this zoom that shows the spot at `y`.
pub fn Camera.holding(spot: Spot, y: F64, zoom: F64) -> Camera {
  Camera { zoom, top: Camera { zoom }.y_of(spot) - y }
}

// Whatever is at `y` stays there.
pub fn Camera.zoomed_to(self, zoom: F64, y: F64) -> Camera {
  Camera.holding(@spot_at(y), y, zoom.clamp(zoom_to_read(:century), zoom_to_read(:moment)))
}

pub fn Camera.scrolled_by(self, distance: F64) -> Camera { Camera { ..self, top: @top + distance } }

// Scrolls just enough for the span's sentence to clear the heading above it, and for the next one
// to peep in below it.
pub fn Camera.showing(self, span: Span, window_height: F64) -> Camera {
  y = @top_of(span)
  @scrolled_by(y - y.clamp(1.0, max(window_height, least_window_height) - 1.5))
}

// Stops at the diary's ends, but lets the last span be opened at the top, like any other.
pub fn Camera.kept_within(self, window_height: F64) -> Camera {
  last_page = min(window_height, @height(@level().coarser() else :whole))
  Camera { ..self, top: @top.clamp(0.0, @height(:whole) - last_page) }
}
