// The entry for a single moment.
import ../diary/dice { Dice }
import ../diary/event { Event }
import ./chores
import ./pastimes
import ./turns

pub fn tell(edit dice: Dice, event: Event) -> Text {
  match event {
    :errand(got, place) => chores.errand(edit dice, got, place)
    :trade(gave, got, partner) => chores.trade(edit dice, gave, got, partner)
    :mishap(lost, place) => chores.mishap(edit dice, lost, place)
    :pastime(pastime) => pastimes.pastime(edit dice, pastime)
    :turn(turn) => turns.turn(edit dice, turn)
  }
}
