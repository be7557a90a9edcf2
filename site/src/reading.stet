// What the reader has in front of them.
import ./address
import ./diary/calendar { Level, Span }
import ./diary/diary { Diary }
import ./diary/dice { Seed }
import ./layout
import ./zoom/camera { Camera, zoom_to_read }
import ./zoom/flight { Flight }

pub var book = Diary(1)
pub var eye = Camera {}

// Where the latest flight ends. A key that's pressed in flight goes on from there.
var landing = Camera {}
live aim = if fly_to.running { @landing } else { @eye }

pub live level = @eye.level()
pub live open_span = @eye.open_span()
pub live destination = @aim.open_span()
pub live place = @aim.kept_within(layout.lines_in_sight)

// What the giant knew and had as the open span ended.
pub live lore = @book.lore(@open_span.end())

// Takes a diary off the shelf, already open at a place.
pub fn take_down(seed: Seed, opening: Camera) {
  hold_still()
  if seed != @book.seed { @book = Diary(seed) }
  look_through(opening)
}

pub fn change_diary(seed: Seed) {
  address.note_stop()
  take_down(seed, Camera {})
  address.note_stop()
}

// A change of layout may have left the window past the diary's end.
pub fn keep_in_bounds() { look_through(@eye) }

fn look_through(next: Camera) { @eye = next.kept_within(layout.lines_in_sight) }

// Moves the paper as the reader has, with no flight.
fn slide_to(next: Camera) {
  look_through(next)
  address.keep_place(@eye)
}

fn hold_still() {
  fly_to.stop()
  coast.stop()
}

action fly_to(destination: Camera) {
  restart if running

  coast.stop()
  @landing = destination
  journey = Flight(@eye, destination.kept_within(layout.lines_in_sight))
  if not Window.matches_media("(prefers-reduced-motion: reduce)") {
    start = await Window.next_frame()
    while journey.camera_after((await Window.next_frame() - start) / 1000.0) is some(next) {
      look_through(next)
    }
  }

  look_through(destination)
}

// Both ends go in the history at once, so that Back undoes just this, however soon it's pressed.
fn go_to(next: Camera) {
  address.note_stop()
  fly_to(next)
  address.note_stop()
}

pub fn open(span: Span) { go_to(Camera.opening(span)) }

// Goes to where the span's sentence is closed, among its neighbors.
pub fn turn_to(span: Span) {
  go_to(Camera.opening(span.parent() else span).showing(span, layout.lines_in_sight))
}

// A pinch can stop between two levels. The slack is for rounding.
pub live can_zoom_out = @eye.zoom > zoom_to_read(:century) * 1.001
pub live can_zoom_in = @eye.zoom < zoom_to_read(:moment) / 1.001

pub fn zoom_out() { turn_to(@aim.open_span()) }

pub fn zoom_in() { read_at(@aim.level().finer() else :moment) }

// Zooms in or out at the first sentence under the heading.
pub fn read_at(wanted: Level) {
  first = @aim.spot_at(if @aim.level() == :century { 0.5 } else { 1.5 }).span
  open(Span.around(first.start(), wanted.coarser() else :whole))
}

pub fn bring_into_view(span: Span) {
  if span.level == @level and not fly_to.running {
    slide_to(@eye.showing(span, layout.lines_in_sight))
  }
}

pub fn scroll_by_lines(count: F64) {
  follow_hand(0.0, -count * layout.line_height, 1.0)
  address.note_key()
}

// Follows a hand that has moved down by `dy` pixels to `y`, and has spread by `scale`.
pub fn follow_hand(y: F64, dy: F64, scale: F64) {
  // A flight that's stopped short of its passage has opened nothing to go back to.
  if @destination != @open_span { address.note_passing() }
  hold_still()
  moved = @eye.scrolled_by(-dy / layout.line_height)

  // Each level is ten times the last, which is more than one pinch would otherwise reach.
  zoom = moved.zoom * scale * scale
  slide_to(if scale == 1.0 { moved } else { moved.zoomed_to(zoom, y / layout.line_height) })
}

// Lets the paper slide on after a flick. The speed is in pixels a millisecond.
pub action coast(first_speed: F64) {
  restart if running

  var speed = first_speed
  var last_frame = await Window.next_frame()
  while speed.abs() > 0.02 {
    now = await Window.next_frame()
    elapsed = min(now - last_frame, 50.0)
    last_frame = now
    slide_to(@eye.scrolled_by(-speed * elapsed / layout.line_height))
    speed *= 0.996.pow(elapsed)
  }
}
