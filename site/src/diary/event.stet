// What can happen in a single moment.
import ./cast { Craft, Neighbor, Place, Possession }
import ./dice { Dice }
import ./ledger { Amount, Good }
import ./lore { Lore, Turn }

pub data Lot { good: Good, amount: Amount } where amount > 0

pub spec fn amount_in(lot: Lot?, good: Good) -> Int {
  if lot is some(it) and it.good == good { it.amount } else { 0 }
}

pub type Pastime = use(Possession) | visit(Neighbor) | ramble(Place) | practice(Craft) | want_tea

pub type Event =
  | errand(got: Lot, place: Place)
  | trade(gave: Lot, got: Lot, partner: Neighbor)
  | mishap(lost: Lot, place: Place)
  | pastime(Pastime)
  | turn(Turn)

pub fn Event.gained(self, good: Good) -> Amount {
  match self {
    :errand(got, _) | :trade(_, got, _) if got.good == good => got.amount
    else => 0
  }
}

pub fn Event.lost(self, good: Good) -> Amount {
  match self {
    :mishap(lot, _) | :trade(lot, _, _) if lot.good == good => lot.amount
    else => 0
  }
}

// Whether he has the possession and knows the people, places and crafts that the event needs.
pub fn Event.suits(self, lore: Lore) -> Bool {
  match self {
    :errand(_, place) | :mishap(_, place) | :pastime(:ramble(place)) => lore.places.has(place)
    :trade(_, _, neighbor) | :pastime(:visit(neighbor)) => lore.neighbors.has(neighbor)
    :pastime(:use(possession)) => lore.has_at_hand(possession)
    :pastime(:practice(craft)) => lore.crafts.has(craft)
    :pastime(:want_tea) => not lore.has_at_hand(:kettle)
    :turn(turn) => lore.allows(turn)
  }
}

// Makes up an event in which exactly these goods come and go.
pub fn explain(edit dice: Dice, lore: Lore, gain: Lot?, loss: Lot?) -> Event {
  claim result.suits(lore) and result is not :turn(_)
  claim every good: Good { result.gained(good) == amount_in(gain, good) }
  claim every good: Good { result.lost(good) == amount_in(loss, good) }

  match (gain, loss) {
    (some(got), some(gave)) => :trade(gave, got, dice.pick(lore.neighbors))
    (some(got), none) => :errand(got, dice.pick(lore.places))
    (none, some(lost)) => :mishap(lost, dice.pick(lore.places))
    (none, none) => :pastime(pass_the_time(edit dice, lore))
  }
}

fn pass_the_time(edit dice: Dice, lore: Lore) -> Pastime {
  at_hand = Possession.all.filter(possession => lore.has_at_hand(possession))
  match dice.below(12) {
    0..=3 if not at_hand.is_empty() => :use(dice.pick(at_hand))
    4..=5 if not lore.crafts.is_empty() => :practice(dice.pick(lore.crafts))
    6 if not lore.has_at_hand(:kettle) => :want_tea
    7..=9 => :visit(dice.pick(lore.neighbors))
    else => :ramble(dice.pick(lore.places))
  }
}
