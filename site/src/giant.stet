// The giant himself, who waits for his kettle and goes where the reader points.
import ./diary/calendar { moment_count }
import ./diary/cast { Possession }
import ./diary/dice { Seed }
import ./hunt/pickups
import ./hunt/recovery { Recovery }
import ./hunt/search
import ./hunt/sites { Site }
import ./hunt/wins { Prize }
import ./progress
import ./prose/dealings
import ./prose/remarks
import ./reading
import ./saves

const walking_time = 1400ms

pub var standing_at = Site.home
pub var is_celebrating = false

// What he has to say about his latest walk.
var news: Text? = none

// How that walk left things. If they change, the news is stale.
var reported = Recovery {}

pub live remark = @news else standing_remark()

fn standing_remark() -> Text {
  if progress.is_kettle_found { return remarks.thanks(progress.wanted) }
  remarks.advice(
    search.quarry(progress.steps, progress.bookmarks),
    not progress.bookmarks.is_empty(),
  )
}

pub action send_to(site: Site) {
  restart if running

  @standing_at = site
  @news = "Fee, fi, fo…"
  await sleep(walking_time)
  today = reading.book.lore(moment_count)
  match search.look(today, progress.steps, progress.bookmarks, site, home: progress.things_home) {
    :kettle => have_tea()
    :only(seen) => await pick_up_at(site, seen)
    :sights(seen) => await fetch_from(site, seen)
  }
}

fn have_tea() {
  saves.add_wins(reading.book.seed, [:kettle])
  @news = none
  celebrate()
}

// This is how a walk ends before tea, if he doesn't find the kettle.
fn pick_up_at(site: Site, seen: [Possession]) {
  var after = copy progress.pickups
  taken = after.walk(reading.book, progress.bookmarks, site)
  saves.add_wins(reading.book.seed, taken.map(thing => Prize.pickup(thing)))

  left = pickups.left_until_tea(reading.book, progress.bookmarks, site)
  tellings = taken.map(remarks.pickup) + left.map(remarks.postponement)
  report([remarks.disappointment(site, seen)] + tellings)
  if not tellings.is_empty() { await show_speech() }
}

// This is how a walk ends after tea.
fn fetch_from(site: Site, seen: [Possession]) {
  var after = copy progress.recovery
  dealt = after.walk(reading.book, progress.bookmarks, site)
  saves.add_wins(reading.book.seed, wins.prizes_in(after))

  var tellings = dealt.map(it => dealings.tell(reading.book, progress.recovery.fetched, it))
  if dealt.any(it => it.outcome.brings_home()) {
    tellings.push(remarks.request(progress.wanted))
    if progress.wanted is none { celebrate() }
  }

  report([remarks.sights(site, seen)] + tellings)
  await show_speech()
}

fn report(sentences: [Text]) {
  @news = sentences.join(" ")
  @reported = progress.recovery
}

// Scrolling down to the bookmarks may have taken his words out of sight.
fn show_speech() {
  await next_draw()
  Window.scroll_into_view("speech")
}

pub fn celebrate() { @is_celebrating = true }

pub fn stop_celebrating() { @is_celebrating = false }

pub fn fetch_next_diary() { reading.change_diary(Seed.of(reading.book.seed + 1) else 1) }

task heed_progress {
  restart on progress.bookmarks, progress.is_kettle_found

  @news = none
}

task heed_recovery {
  restart on progress.recovery

  if progress.recovery != @reported { @news = none }
}

task begin_each_diary_afresh {
  restart on reading.book.seed

  send_to.stop()
  @standing_at = :home
  @news = none
  @is_celebrating = false
}
