// The trail that's on show, with its thing's demand and offer.
import json { Json }
import storage
import ./address
import ./diary/cast { Possession }
import ./hunt/trail { Step }
import ./progress
import ./reading

data Choice { seed: Int = 1, thing: Possession = :kettle }
Choice is Json

// This is the tab's own. If the browser won't store it, it still lasts until a reload.
live choice = storage.slot("trail", Choice {}, area: :session, shows_notice: false)

pub live thing = if @choice.value.seed == reading.book.seed {
  @choice.value.thing
} else {
  Possession.kettle
}

pub live links = trail.links(trail.steps_of(@thing, progress.steps), progress.bookmarks)
pub live demand = progress.recovery.demand(reading.book, @thing)
pub live offer = progress.recovery.offer(reading.book, @thing)

pub fn follow(next: Possession) { @choice.set(Choice { seed: reading.book.seed, thing: next }) }

// Puts a trail that has this step on show, unless the present one has it.
pub fn show_step(step: Step) {
  if not step.concerns(@thing) { follow(step.move.possession) }
}

// This goes by the address, since the book is the first diary until that has been read.
task leave_the_trail_with_its_diary {
  restart on address.seed

  if @choice.value.seed != address.seed { @choice.set(Choice { seed: address.seed }) }
}
