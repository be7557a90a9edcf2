// What the reader has in front of them.
import ./diary/calendar { Span, whole_diary }
import ./diary/diary { Diary }
import ./zoom/camera { Camera, closed_height }
import ./zoom/flight { Flight }

pub var book = Diary(1)
pub var eye = Camera {}

// The size of the window onto the diary, in pixels.
var paper = (800.0, 660.0)

// A line is as high as lets the nine centuries fill the window. On a narrow one it has to be
// higher, since each sentence wraps more.
pub live is_narrow = @paper.0 < 780.0

pub live line_pixels = if @is_narrow {
  112.0
} else {
  (@paper.1 / (9.0 * closed_height)).clamp(60.0, 92.0)
}

pub live window_height = @paper.1 / @line_pixels

pub live level = @eye.level()
pub live open_span = @eye.open_span()

pub fn resize(width: F64, height: F64) {
  @paper = (width, height)
  look_through(@eye)
}

fn look_through(next: Camera) { @eye = next.kept_within(@window_height) }

action fly_to(destination: Camera) {
  restart if running

  journey = Flight(@eye, destination.kept_within(@window_height))
  if not Window.matches_media("(prefers-reduced-motion: reduce)") {
    start = await Window.next_frame()
    while journey.camera_after((await Window.next_frame() - start) / 1000.0) is some(next) {
      look_through(next)
    }
  }

  look_through(destination)
}

pub fn open(span: Span) { fly_to(Camera.opening(span)) }

pub fn close(span: Span) { open(span.parent() else whole_diary) }
