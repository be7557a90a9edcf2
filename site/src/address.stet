// Keeps the open passage in the page's address, so that it can be shared, reloaded or gone back to.
import router
import ./diary/calendar { Span, whole_diary }
import ./diary/dice { Seed }
import ./reading

// A diary's number that makes no sense gives the first, and such a passage gives a closed book.
live seed: Seed = Seed.of(router.query("diary")?.to_int() else 1) else 1
live span = Span.from_reference(router.query("at") else "") else whole_diary

task read_address {
  restart on @seed, @span

  if router.arrival is :loaded | :back_forward { reading.take_down(@seed, @span) }
}

task write_address {
  restart on reading.book.seed, reading.destination

  // Passages that are only scrolled past stay out of the history.
  await sleep(400ms)
  if (reading.book.seed, reading.destination) != (@seed, @span) {
    router.step("?diary={reading.book.seed}&at={reading.destination.reference()}")
  }
}
