// What walks have won. Each win is saved by itself and never changes, so walks that end together in
// two tabs have nothing of each other's to write over.
import json { Json }
import ../diary/cast { Possession }
import ./pickups { Pickups }
import ./recovery { Recovery }

// A fetching's `rank` is how many things had been fetched before it, as far as its tab knew.
pub type Prize =
  | kettle
  | pickup(Possession)
  | demand(Possession)
  | fetching(thing: Possession, rank: Int)

Prize is Json

pub data Win { seed: Int, prize: Prize }
Win is Json

// What it's saved under.
pub fn Win.key(self) -> Text { json.encode(self) }

// A save can replace only the very same win.
pub proof fn no_two_wins_share_a_key(one: Win, other: Win) {
  claim if one.key() == other.key() { json.try_decode<Win>(one.key()) == one and one == other }
}

// Here and below, `earlier` is what was saved in other ways, such as by an earlier release.
pub fn pickups_from(prizes: [Prize], earlier: Pickups) -> Pickups {
  claim every thing: Possession {
    result.taken.has(thing) == (earlier.taken.has(thing) or prizes.has(:pickup(thing)))
  }

  Pickups { taken: Possession.all.filter(it => earlier.taken.has(it) or prizes.has(:pickup(it))) }
}

pub fn recovery_from(prizes: [Prize], take earlier: Recovery) -> Recovery {
  claim every thing: Possession {
    result.fetched.has(thing)
      == (earlier.fetched.has(thing)
        or any prize in prizes { prize is :fetching(it, _) and it == thing })
  }

  claim every thing: Possession {
    result.demanded.has(thing) == (earlier.demanded.has(thing) or prizes.has(:demand(thing)))
  }

  claim result.offers == earlier.offers

  demanded = Possession.all.filter(it => earlier.demanded.has(it) or prizes.has(:demand(it)))
  var fetched =
    Possession.all.filter(it => earlier.fetched.has(it) or first_rank(prizes, it) is not none)

  // A walk saves a rank for all that it knows was fetched. So whatever has none was fetched since,
  // by an earlier release. Things that have the same rank stay in the tabs' order.
  fetched.sort_by(it => {
    if first_rank(prizes, it) is some(rank) { return (0, rank) }
    (1, earlier.fetched.find(it) else panic("it wasn't fetched"))
  })

  Recovery { ..earlier, demanded, fetched }
}

fn first_rank(prizes: [Prize], thing: Possession) -> Int? {
  claim (result is not none) == any prize in prizes { prize is :fetching(it, _) and it == thing }

  prizes
    .filter_map(it => if it is :fetching(what, rank) and what == thing { rank } else { none })
    .min()
}

// What there is to save after a walk that has left things so.
pub fn prizes_in(since_tea: Recovery) -> List<Prize> {
  since_tea.demanded.map(thing => Prize.demand(thing))
    + List.filled_by(since_tea.fetched.size, rank => Prize.fetching(since_tea.fetched[rank], rank))
}

// Whatever else has been saved, before or since, a walk's demands and fetchings are read back.
pub proof fn what_a_walk_saves_stays(
  since_tea: Recovery,
  saved: [Prize],
  earlier: Recovery,
  thing: Possession,
) {
  require every prize in prizes_in(since_tea) { saved.has(prize) }

  claim if since_tea.fetched.has(thing) { recovery_from(saved, earlier).fetched.has(thing) }
  claim if since_tea.demanded.has(thing) { recovery_from(saved, earlier).demanded.has(thing) }
}
