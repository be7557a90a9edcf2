// Words for the giant's errands, trades and mishaps.
import ../diary/cast { Neighbor, Place }
import ../diary/dice { Dice }
import ../diary/event { Lot }
import ./grammar { at, quantity, say }

pub fn errand(edit dice: Dice, lot: Lot, place: Place) -> Text {
  (got, there) = (quantity(lot.amount, lot.good), at(place))
  deeds: List<Text> = match lot.good {
    :sheep => [
      "[Picked|Gathered] {got} {there}, [ripe and woolly|still bleating|damp with dew].",
      "Lay down {there} and [got up with|woke to find] {got} in my beard.",
      "Was followed home from {place.title} by {got}.",
    ]
    :cheese => [
      "Followed [my nose|a dreadful smell] to {place.title} and [cornered|dug out] {got}.",
      "Caught {got} rolling away from {place.title}.",
      "The small folk left {got} for me {there}, with a note saying [PLEASE GO|NO MORE SINGING].",
    ]
    :turnip => [
      "Pulled {got} {there}[| with finger and thumb|, and an oak by mistake].",
      "[Scratched|Stamped on] the ground {there} and up came {got}.",
      "Cleaned my toenails {there} and found {got}.",
    ]
    :ale => [
      "Said good day to a carter {there}. He [ran|fainted], leaving {got}.",
      "Moved [a hill|a steeple|a fog] for the small folk {there}, and was paid {got}.",
      "Found {got} {there}, [hardly hidden at all|with only a few smugglers attached].",
    ]
    :boulder => [
      "[Pried loose|Pocketed] {got} {there}, for [the mantelpiece|skimming|my collection].",
      "Stubbed my toe {there}, and took {got} prisoner.",
      "Shook out my cuffs {there} and found {got}.",
    ]
  }

  deed = say(edit dice, deeds + ["[Strode|Trudged|Took three steps] to {place.title} for {got}."])
  deed + say(edit dice, [
    "",
    " [Pleased|Very satisfactory|Waste not|A good omen|Finders keepers].",
    " [Hummed|Grinned|Skipped] all the way home, which [cracked a dam|frightened a shire].",
    " Mother would [be proud|have got more|not approve].",
  ])
}

pub fn trade(edit dice: Dice, given: Lot, taken: Lot, partner: Neighbor) -> Text {
  (gave, got) = (quantity(given.amount, given.good), quantity(taken.amount, taken.good))
  (who, they) = (partner.title, partner.they)
  deal = say(edit dice, [
    "[Swapped|Traded|Bartered] {gave} with {who} for {got}.",
    "{who} [talked|wheedled|flattered] me out of {gave}, and left {got}.",
    "Haggled [for an hour|until the rooks fell silent] with {who}: my {gave} for {got}.",
    "Gave {who} {gave} and [got|was handed|somehow came away with] {got}.",
  ])
  deal + say(edit dice, [
    "",
    " I [think|believe|suspect] I [won|was robbed|have a head for business].",
    " {they} [counted twice|was laughing as we parted|would not shake hands again].",
    " We spat on it, and [flooded a lane|there is now a pond].",
  ])
}

pub fn mishap(edit dice: Dice, lot: Lot, place: Place) -> Text {
  (lost, there) = (quantity(lot.amount, lot.good), at(place))
  blunders: List<Text> = match lot.good {
    :sheep => [
      "Sneezed {there}, and blew {lost} into the next [county|kingdom].",
      "Dozed off counting the flock {there}. Woke {lost} short.",
      "Put {lost} down on a cloud {there}, and could not tell which was which.",
    ]
    :cheese => [
      "Sat on {lost} {there}.",
      "Meant only to [smell|look at|tidy the edges of] {lost} {there}. All gone.",
      "Was robbed of {lost} {there} by [a boy named Jack|yet another Jack|organized mice].",
    ]
    :turnip => [
      "Lost {lost} through a hole in my pocket, somewhere {there}.",
      "Threw {lost} at a [knight|poet|tax collector] {there}. Missed.",
      "Yawned {there} and inhaled {lost}.",
    ]
    :ale => [
      "Had a sip {there}. It came to {lost}.",
      "Tripped over [a barn|a bishop|my own shadow] {there} and spilled {lost}.",
      "[Gargled|Cured my hiccups] {there} with {lost}.",
    ]
    :boulder => [
      "Juggled {there}. Still waiting for {lost} to come down.",
      "Left {lost} {there}. The small folk have begun [worshipping|selling tickets].",
      "Mistook {lost} for dumplings {there}.",
    ]
  }

  blunder = say(edit dice, blunders + ["Put {lost} somewhere safe {there}. Too safe."])
  blunder + say(edit dice, [
    "",
    " [Bother|Blast|Not my fault|Told nobody|These things happen].",
    " Said [fee, and also fi|a word that soured the milk|fum].",
    " [Sulked|Wept a small brook|Must be more careful].",
  ])
}
