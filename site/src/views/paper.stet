// The window onto the diary, which is clicked, dragged, scrolled and pinched.
import extra/gestures
import ../layout
import ../reading
import ../scrollbar
import ../zoom/lines { Line }
import ./entry { Entry }

var has_dragged = false

// Whether a click on the paper was meant for what it landed on. The browser also sends one after a
// short drag, and the second half of a double click lands on whatever the first has brought there.
pub fn is_meant(click: PointerEvent) -> Bool {
  is_by_key = click.click_count == 0
  is_by_key or not (@has_dragged or click.click_count == 2)
}

pub view Paper() {
  var pointers = gestures.Pointers.new()
  var flick = gestures.Flick.new()

  fn press(event: PointerEvent) {
    if event.button != 0 { return }

    // A touch that stops the paper from sliding shouldn't also press anything.
    @has_dragged = reading.coast.running
    reading.coast.stop()
    @flick = gestures.Flick.new()
    @pointers.press(event)
  }

  fn drag(event: PointerEvent) {
    motion = @pointers.move(event) else return
    @has_dragged = true
    @flick.add(motion, event.time_stamp)
    reading.follow_hand(motion.y, motion.dy, motion.scale)
  }

  fn lift(event: PointerEvent) {
    @pointers.lift(event)
    if @pointers.count() == 0 and @flick.speed(event.time_stamp) is some((_, speed)) {
      reading.coast(speed)
    }
  }

  fn turn_wheel(event: PointerEvent) {
    motion = gestures.wheel(event)
    reading.follow_hand(motion.y, motion.dy, motion.scale)
  }

  fn choose(line: Line) {
    if line.is_open or not line.is_legible() {
      reading.turn_to(line.span)
    } else if line.span.level != :moment {
      reading.open(line.span)
    }
  }

  <ol
    id="paper"
    class.keeps-scrollbar={scrollbar.must_stay}
    aria-label="The diary"
    tabindex="-1"
    style.--line="{layout.line_height}px"
    on.pointerdown={press(event)}
    on.pointermove={drag(event)}
    on.pointerup={lift(event)}
    on.pointercancel={@pointers.cancel(event)}
    on.wheel.prevent={turn_wheel(event)}
  >
    for line in lines.in_window(reading.eye, layout.lines_in_sight) {
      <Entry line={line} on.choose={if is_meant(value) { choose(line) }}/>
    }
  </ol>
  <layout.Gauge/>
}
