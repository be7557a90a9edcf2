// Keeps the open passage in the page's address, so that it can be shared, reloaded or gone back to.
//
// The place within that passage is kept in the tab's storage, under a number in the address. It
// can't go in the address itself, which a browser lets a page change only so often: a second of
// scrolling would hold up the next step.
import json
import router
import ./diary/calendar { Span, whole_diary }
import ./diary/dice { Seed }
import ./reading
import ./saves
import ./zoom/camera { Camera, zoom_to_read }

// Passages that are scrolled past in less time than this stay out of the history.
const pause = 400ms

// A diary's number that makes no sense gives the first, and such a passage gives a closed book.
pub live seed: Seed = Seed.of(router.query("diary")?.to_int() else 1) else 1
live span = Span.from_reference(router.query("at") else "") else whole_diary

live place_key = router.query("place").map(number => "place {number} {@seed} {@span.reference()}")

// Where the reader last paused. If they scroll out of the passage, Back returns there.
var last_stop = Camera {}

// Whether the next step is to take the place of this one.
var is_passing = false

task read_address {
  restart on @seed, @span, @place_key

  if router.arrival is :loaded | :back_forward {
    reading.take_down(@seed, kept_place())

    // The reader may have only just scrolled into another passage, and coming back is no step.
    note_passing()
    note_stop()

    // In a very short window the page itself has to scroll, once the paper has been measured.
    if @span.level == :moment and stored_place() is none {
      await until not saves.is_loading
      _ = await Window.next_frame()
      Window.scroll_into_view("line-{@span.reference()}")
    }
  }
}

fn kept_place() -> Camera { stored_place() else Camera.opening(@span) }

fn stored_place() -> Camera? {
  (zoom, top) = try json.try_decode<(F64, F64)>(try Storage.get(:session, try @place_key))
  is_possible = zoom_to_read(:century) <= zoom <= zoom_to_read(:moment) and top >= 0.0
  if is_possible { Camera { zoom, top } } else { none }
}

// Makes this the place that the present step returns to.
pub fn keep_place(place: Camera) {
  if place.is_near(kept_place()) { return }
  if @place_key is none {
    router.replace("?diary={@seed}&at={@span.reference()}&place={Random.below(1_000_000_000)}")
  }

  // If the browser won't store it, the passage still opens at its top.
  if @place_key is some(key) {
    _ = Storage.set(:session, key, json.encode((place.zoom, place.top)))
  }
}

fn has_left_passage() -> Bool {
  (reading.book.seed, reading.destination) != (@seed, Camera.opening(@span).open_span())
}

// Gives the passage that the reader is at, or is flying to, a step in the history.
pub fn note_stop() {
  if has_left_passage() {
    link: Href = "?diary={reading.book.seed}&at={reading.destination.reference()}"
    if @is_passing {
      router.replace(link)
    } else {
      keep_place(@last_stop)
      router.step(link)
    }
  }

  keep_place(reading.place)
  @last_stop = reading.place
  @is_passing = false
}

// The latest step only stands if the reader stays in its passage.
pub fn note_passing() { @is_passing = true }

// Back can undo a key at once, though more keys may yet scroll past the passage that it reached.
pub fn note_key() {
  if has_left_passage() {
    note_stop()
    note_passing()
  }
}

// It's a stop if the reader stays in one passage for a while, or if the paper lies still.
task note_stay {
  restart on reading.book.seed, reading.destination

  await sleep(pause)
  note_stop()
}

task note_pause {
  restart on reading.place

  await sleep(pause)
  note_stop()
}
