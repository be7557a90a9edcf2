// Why spreading some beats finds room for them, and spoils none that are there.
part of script

spec fn busy_years(beats: [Beat]) -> Int { beats.count(beat => beat != :quiet) }

// Whether all that has changed is that quiet years from `start` up to `end` have got these beats.
spec fn only_adds(before: [Beat], after: [Beat], beats: [Beat], start: Int, end: Int) -> Bool {
  before.size == after.size and every year in 0..after.size {
    after[year] == before[year]
      or (start <= year < end and before[year] == :quiet and beats.has(after[year]))
  }
}

proof fn some_year_is_free(beats: [Beat], start: Int, end: Int) {
  require 0 <= start <= end <= beats.size and busy_years(beats) < end - start
  claim any year in start..end { beats[year] == :quiet }

  prove busy_years(beats[start..end]) < end - start
}

proof fn story_is_kept(before: [Beat], after: [Beat], thing: Possession, end: Int) {
  require 0 <= end <= before.size and before.size == after.size
  require every year in 0..end {
    after[year] == before[year] or (before[year] == :quiet and after[year].subject() != thing)
  }

  claim last_beat(after, thing, end) == last_beat(before, thing, end)

  if end > 0 { story_is_kept(before, after, thing, end - 1) }
}

proof fn beat_is_last(beats: [Beat], year: Int, end: Int) {
  require 0 <= year < end <= beats.size
  claim if beats[year].subject() is some(thing)
      and (every later in year + 1..end { beats[later].subject() != thing }) {
    last_beat(beats, thing, end) == beats[year]
  }

  if year + 1 < end { beat_is_last(beats, year, end - 1) }
}
