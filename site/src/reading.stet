// What the reader has in front of them.
import ./diary/calendar { Span, whole_diary }
import ./diary/diary { Diary }
import ./zoom/camera { Camera, closed_height }

pub var book = Diary(1)
pub var eye = Camera {}

// The size of the window onto the diary, in pixels.
var paper = (800.0, 660.0)

// A line is as high as lets the nine centuries fill the window. On a narrow one it has to be
// higher, since each sentence wraps more.
pub live is_narrow = @paper.0 < 780.0

pub live line_pixels = if @is_narrow {
  112.0
} else {
  (@paper.1 / (9.0 * closed_height)).clamp(60.0, 92.0)
}

pub live window_height = @paper.1 / @line_pixels

pub live level = @eye.level()
pub live open_span = @eye.open_span()

pub fn resize(width: F64, height: F64) {
  @paper = (width, height)
  look_through(@eye)
}

fn look_through(next: Camera) { @eye = next.kept_within(@window_height) }

pub fn open(span: Span) { look_through(Camera.opening(span)) }

pub fn close(span: Span) { open(span.parent() else whole_diary) }
