// What the browser keeps of each diary's hunt. Stores that earlier releases wrote are joined to
// today's here, so no other module has to know of them.
//
//   Key           Store          What it holds                       When it's written
//   "wins"        records        each thing that a walk has won      as the walk ends
//   "notes"       :unsent slot   bookmarks                           at the press
//   "recoveries"  :unsent slot   offers, and a copy of some wins     at the press
//   "notes"       :local slot    an earlier release's bookmarks      never
//   "pickups"     :unsent slot   an earlier release's pickups        never
//
// Earlier releases also saved a found kettle in "notes", and demands and fetchings in "recoveries".
// Those still count.
//
// Each tab also keeps its own trail on show (following.stet) and places in the book (address.stet).
import json { Json }
import storage
import ./diary/cast { Possession }
import ./diary/diary { Diary, MomentNumber }
import ./diary/dice { Seed }
import ./hunt/pickups { Pickups }
import ./hunt/recovery { Recovery }
import ./hunt/wins { Prize, Win }
import ./salvage

pub data SavedBookmarks { bookmarks: List<MomentNumber> = [], is_kettle_found: Bool = false }
SavedBookmarks is Json

// A walk saves only here. A slot won't do, since two tabs that save one at once lose a change. Nor
// will a slot for each win, since they're all copied together against a crash.
live win_records = storage.records<Win>("wins")

// A press saves in a slot, since a record is written a moment late, and a quick reload could lose
// it. :unsent is the one area that outlasts a crash.
live bookmark_slot = storage.slot(
  "notes",
  Map<Int, SavedBookmarks>(),
  from_text: salvage.read<SavedBookmarks>,
  area: :unsent,
)

// These are kept apart from the bookmarks, where an earlier release in another tab would drop them.
live offer_slot =
  storage.slot("recoveries", Map<Int, Recovery>(), from_text: salvage.read<Recovery>, area: :unsent)

// Nothing is written to these two any more.
live old_bookmark_slot =
  storage.slot("notes", Map<Int, SavedBookmarks>(), from_text: salvage.read<SavedBookmarks>)

live old_pickup_slot =
  storage.slot("pickups", Map<Int, Pickups>(), from_text: salvage.read<Pickups>, area: :unsent)

pub live is_loading = @win_records.is_loading

live wins_by_seed = @win_records.all.values().group_by(win => win.seed)

fn prizes(seed: Seed) -> List<Prize> { (@wins_by_seed.get(seed) else []).map(win => win.prize) }

pub fn add_wins(seed: Seed, won: [Prize]) {
  for prize in won {
    if prizes(seed).has(prize) { continue }
    win = Win { seed, prize }
    @win_records.set(win.key(), win)
  }
}

fn old_bookmarks(seed: Seed) -> SavedBookmarks {
  @old_bookmark_slot.value.get(seed) else SavedBookmarks {}
}

pub fn bookmarks(seed: Seed) -> List<MomentNumber> {
  (@bookmark_slot.value.get(seed) else old_bookmarks(seed)).bookmarks
}

// A diary's first change carries its old bookmarks over, and from then on they aren't read.
pub fn set_bookmark(seed: Seed, moment: MomentNumber, is_wanted: Bool) {
  carried_over = old_bookmarks(seed)
  @bookmark_slot.change(all => {
    edit marked = all.get_or_insert(seed, carried_over).bookmarks
    marked.retain(it => it != moment)
    if is_wanted { marked.push(moment) }
  })
}

pub fn is_kettle_found(seed: Seed) -> Bool {
  // A recovery is only saved after tea, so it still tells of the kettle if all else is lost.
  prizes(seed).has(:kettle)
    or @bookmark_slot.value.get(seed)?.is_kettle_found == true
    or old_bookmarks(seed).is_kettle_found
    or since_tea(seed) != Recovery {}
}

pub fn before_tea(seed: Seed) -> Pickups {
  wins.pickups_from(prizes(seed), @old_pickup_slot.value.get(seed) else Pickups {})
}

pub fn since_tea(seed: Seed) -> Recovery {
  wins.recovery_from(prizes(seed), @offer_slot.value.get(seed) else Recovery {})
}

// None withdraws the offer. The wins are copied into the slot's entry first, since only a demand
// that stands takes an offer, and a walk saves its demands and fetchings as wins. The copy is saved
// too, which lets a tab on an earlier release see them.
pub fn set_offer(diary: Diary, thing: Possession, offer: MomentNumber?) {
  won = prizes(diary.seed)
  @offer_slot.change(all => {
    edit entry = all.get_or_insert(diary.seed, Recovery {})
    entry = wins.recovery_from(won, entry)
    entry.set_offer(diary, thing, offer)
  })
}
