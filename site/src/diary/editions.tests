// Readers' bookmarks and links are just numbers, so a diary that has been published can't change.
// These tests hold the diaries as they were first published. If one fails, undo the change, and
// don't paste in the new answer.
import crc
import ../prose/passage
import ./calendar { Level, Span, whole_diary }
import ./diary { Diary }
import ./event { Event, Lot }
import ./ledger { Good }
import ./lore { Turn, Whereabouts }

fn spell_whereabouts(whereabouts: Whereabouts) -> Text {
  match whereabouts {
    :home => "home"
    :held_by(neighbor) => neighbor.name
    :lost(place) => place.name
    :inside(container) => container.name
  }
}

fn spell_turn(turn: Turn) -> Text {
  match turn {
    :meet(neighbor) => "meet {neighbor.name}"
    :discover(place) => "discover {place.name}"
    :learn(craft, teacher) => "learn {craft.name} from {teacher.name}"
    :move(move) =>
      "{move.possession.name}: {spell_whereabouts(move.from)} to {spell_whereabouts(move.to)}"
  }
}

fn spell_turns(diary: Diary) -> List<Text> {
  diary.turning_points(whole_diary)
    .map(point => "{Span.around(point.moment, :moment).reference()} {spell_turn(point.turn)}")
}

fn spell_lot(lot: Lot) -> Text { "{lot.amount} {lot.good.name}" }

fn spell_event(event: Event) -> Text {
  match event {
    :errand(got, place) => "got {spell_lot(got)} at {place.name}"
    :trade(gave, got, partner) => "gave {partner.name} {spell_lot(gave)} for {spell_lot(got)}"
    :mishap(lost, place) => "lost {spell_lot(lost)} at {place.name}"
    :pastime(:use(possession)) => "use {possession.name}"
    :pastime(:visit(neighbor)) => "visit {neighbor.name}"
    :pastime(:ramble(place)) => "ramble {place.name}"
    :pastime(:practice(craft)) => "practice {craft.name}"
    :pastime(:want_tea) => "want tea"
    :turn(turn) => spell_turn(turn)
  }
}

// A checksum of what `spell` gives for each of these diaries.
fn fingerprint(seeds: [Int], spell: fn(Diary) -> List<Text>) -> u32 {
  var sum: u32 = 0
  for seed in seeds { sum = crc.crc32(sum, spell(Diary(seed)).join("\n")) }
  sum
}

test "the second diary's kettle goes where it always has" {
  expect spell_turns(Diary(2)).filter(turn => turn.contains("kettle")) == [
    "1.4.10.1.3.5 kettle: home to caves",
    "2.1.8.5.18.5 kettle: caves to ferryman",
    "3.10.1.6.2.6 kettle: ferryman to witch",
    "4.8.3.10.5.7 kettle: witch to home",
    "5.1.8.4.15.4 kettle: home to boot",
  ]
}

test "the turns of the first thousand diaries, and of a thousand more, are as published" {
  expect fingerprint(List.filled_by(1000, i => i + 1), spell_turns) == 1_031_665_070
  expect fingerprint(List.filled_by(1000, i => 999_999 - i * 997), spell_turns) == 4_092_088_259
}

const some_diaries = [1, 2, 3, 4, 5, 77, 1000, 65_536, 500_000, 999_999]

// These fall at every hour, and run from the first moment into the last year.
const some_moments = List.filled_by(1000, i => i * 2269)

test "the everyday events and the totals of goods are as published" {
  events = fingerprint(some_diaries, diary => some_moments.map(it => spell_event(diary.event(it))))
  totals = fingerprint(some_diaries, diary => {
    accounts = some_moments.flat_map(moment => Good.all.map(good => diary.account(good, moment)))
    accounts.map(account => "{account.gained} {account.lost}")
  })

  expect events == 2_770_507_742
  expect totals == 3_553_671_953
}

// The words at these levels on the way to each turn, and to some moments between.
fn some_words(diary: Diary, levels: [Level]) -> List<Text> {
  moments = diary.turning_points(whole_diary).map(point => Int(point.moment))
    + List.filled_by(100, i => some_moments[10 * i])
  spans = moments.flat_map(moment => levels.map(level => Span.around(moment, level)))
  spans.map(span => passage.write(diary, span).text)
}

test "the moments read word for word as they were published" {
  expect fingerprint(some_diaries, diary => some_words(diary, [:moment])) == 4_130_061_604
}

// Rewording a summary strands no bookmark, so this number alone may be changed, if you meant to.
test "the passages on the way to each turn, and others between, read as they did" {
  expect fingerprint(some_diaries, diary => some_words(diary, Level.all)) == 3_944_489_771
}
