// The window onto the diary.
import page
import ../reading
import ../zoom/lines
import ./entry { Entry }

pub view Paper() {
  task follow_size {
    await page.watch_rect("#paper", box => if box is some(it) {
      reading.resize(it.width, it.height)
    })
  }

  <ol
    id="paper"
    class.narrow-paper={reading.is_narrow}
    aria-label="The diary"
    style.--line="{reading.line_pixels}px"
  >
    for line in lines.in_window(reading.eye, reading.window_height) { <Entry line={line}/> }
  </ol>
}
