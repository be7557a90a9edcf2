// Keeps the open passage in the page's address, so that it can be shared, reloaded or gone back to.
import router
import ./diary/calendar { Span, whole_diary }
import ./diary/dice { Seed }
import ./reading
import ./zoom/camera { Camera }

// Passages that are scrolled past in less time than this stay out of the history.
const pause = 400ms

// A diary's number that makes no sense gives the first, and such a passage gives a closed book.
live seed: Seed = Seed.of(router.query("diary")?.to_int() else 1) else 1
live span = Span.from_reference(router.query("at") else "") else whole_diary

// Whether the next step is to take the place of this one.
var is_passing = false

task read_address {
  restart on @seed, @span

  if router.arrival is :loaded | :back_forward {
    @is_passing = false
    reading.take_down(@seed, @span)
  }
}

fn has_left_passage() -> Bool {
  (reading.book.seed, reading.destination) != (@seed, Camera.opening(@span).open_span())
}

// Gives the passage that the reader is at, or is flying to, a step in the history.
pub fn note_stop() {
  if has_left_passage() {
    link: Href = "?diary={reading.book.seed}&at={reading.destination.reference()}"
    if @is_passing { router.replace(link) } else { router.step(link) }
  }

  @is_passing = false
}

// The latest step only stands if the reader stays in its passage.
pub fn note_passing() { @is_passing = true }

// Back can undo a key at once, though more keys may yet scroll past the passage that it reached.
pub fn note_key() {
  if has_left_passage() {
    note_stop()
    note_passing()
  }
}

task note_stay {
  restart on reading.book.seed, reading.destination

  await sleep(pause)
  note_stop()
}
