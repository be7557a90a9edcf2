// Which sentences are in the window. No others are ever written.
import ../diary/calendar { Span, whole_diary }
import ./camera { Camera, least_window_height, legible_height }

// Sentences that are smaller than this are drawn as a blur of fine print.
const least_height = 0.1

pub data Line {
  key span: Span,
  y: F64,
  // 1 is full size.
  scale: F64,
  // The height of the fine print under the sentence.
  fine_print: F64,
  is_open: Bool,
}

pub fn Line.is_legible(self) -> Bool { @scale >= legible_height }

// Tab goes through the open span's parts, which scroll into view for it. No other sentence is sure
// to, so it has to be in view already. The slack is for rounding.
pub fn Line.is_tab_stop(self, open_span: Span, window_height: F64) -> Bool {
  is_in_view = -0.001 < @y and @y + @scale < window_height + 0.001
  @is_legible() and (is_in_view or @span.parent() == open_span)
}

// The lines are in reading order. A short window gets one from below it, for Tab to go on to.
pub fn in_window(camera: Camera, window_height: F64) -> List<Line> {
  var lines = List<Line>()
  add_parts(edit lines, camera, whole_diary, max(window_height, least_window_height))
  lines
}

fn add_parts(edit lines: List<Line>, camera: Camera, parent: Span, window_height: F64) {
  parts = parent.parts()
  level = parts[0].level
  (height, scale) = (camera.height(level), camera.sentence_height(level))
  shows_finer = level.finer() is some(finer) and camera.height(finer) >= least_height
  fine_print = if shows_finer or level == :moment { 0.0 } else { height - scale }
  is_open = Int(level) < Int(camera.level())
  is_heading = level.finer() == camera.level()
  first_top = camera.top_of(parts[0])
  for position, span in parts {
    top = first_top + F64(position) * height

    // The slack keeps out a band that only rounding has left in the window.
    if top + height < 0.001 or top >= window_height { continue }

    // A summary stays in sight for as long as its parts are being read.
    y = if is_heading { max(top, min(0.0, top + height - 1.0)) } else { top }
    if y + scale + fine_print > 0.001 { lines.push(Line { span, y, scale, fine_print, is_open }) }
    if shows_finer { add_parts(edit lines, camera, span, window_height) }
  }
}
