// Words for the moment at which a turn comes. Only here does the diary say all that happened.
import ../diary/cast { Neighbor, Place }
import ../diary/dice { Dice }
import ../diary/lore { Move, Turn }
import ./grammar { at, say }

pub fn turn(edit dice: Dice, happened: Turn) -> Text {
  patterns: List<Text> = match happened {
    :meet(neighbor) => [
      "[Nearly trod on|Was shouted at by|Said sorry about the roof to] a stranger, who turns out "
        + "to be {neighbor.title}. [We are to be friends|I think it went well].",
    ]
    :discover(place) => [
      "[Took a wrong step|Chased my hat|Lifted a fog to look under it] and discovered "
        + "{place.title}. [Shall come again|It must have been there all along].",
    ]
    :learn(craft, teacher) => [
      "{teacher.title} has taught me to {craft.verb}, and [already regrets it|says I have a gift].",
    ]
    :move(move) => moves(move)
  }

  say(edit dice, patterns)
}

fn moves(move: Move) -> List<Text> {
  thing = "my {move.possession.name}"
  match (move.from, move.to) {
    (_, :inside(container)) => [
      "Tucked {thing} inside my {container.name}, [just for a moment|to keep the dust off]. "
        + "[I shall certainly remember|No need to make a note of it].",
    ]
    (:home, :held_by(taker)) => handed_over(thing, taker)
    (:home, :lost(place)) => left_behind(thing, place)
    (:held_by(giver), :home) => [
      "{giver.title} brought {thing} home at last, [dented|sticky|smelling of eels].",
      "Stood outside until {giver.title} gave {thing} back. Nothing grew there for years.",
    ]
    (:held_by(giver), :held_by(taker)) => [
      "Hear that {giver.title} has [sold|pawned|lent] {thing} to {taker.title}. [The cheek|Typical].",
      "{giver.title} has lost {thing} to {taker.title} [at cards|in a staring match].",
    ]
    (:held_by(giver), :lost(place)) => [
      "{giver.title} confesses to leaving {thing} {at(place)}. [It was heavy|It began to rain].",
    ]
    (:lost(place), :home) => [
      "Sat on something [lumpy|familiar] {at(place)}. It was {thing}! Carried it home.",
    ]
    (:lost(place), :held_by(taker)) => [
      "{taker.title} found {thing} {at(place)}, and [says finders keepers|is keeping hens by it].",
    ]
    else => panic("the lore allows no such move")
  }
}

fn handed_over(thing: Str, taker: Neighbor) -> List<Text> {
  [
    "Lent {thing} to {taker.title}, who [swears to return it by Tuesday|only needs it for a week].",
    "Bet {taker.title} that I could [touch the moon|tiptoe|keep a secret]. {taker.they} has {thing} now.",
  ]
}

fn left_behind(thing: Str, place: Place) -> List<Text> {
  [
    "Put {thing} down {at(place)} to [scratch|wave at a comet], and came home without it.",
    "Threw {thing} at a [wasp|thundercloud|minstrel]. It came down somewhere {at(place)}.",
  ]
}
