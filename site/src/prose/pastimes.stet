// Words for the moments in which nothing is gained or lost.
import ../diary/cast { Craft, Possession }
import ../diary/dice { Dice }
import ../diary/event { Pastime }
import ./gossip
import ./grammar { at, say }

pub fn pastime(edit dice: Dice, doing: Pastime) -> Text {
  patterns: List<Text> = match doing {
    :use(possession) => uses(possession)
    :practice(craft) => practices(craft)
    :visit(neighbor) => [
      "[Called on|Looked in on|Loomed over|Sat a while with] {neighbor.title}. "
        + "{neighbor.they} {dice.pick(gossip.habits(neighbor))}.",
    ]
    :ramble(place) => [
      "[Sat|Stretched my legs|Stood about|Had a think] {at(place)}. "
        + "{dice.pick(gossip.sights(place))}.",
    ]
    :want_tea => [
      "Thought about tea. [Drank a pond instead|Chewed a hedge instead|Sighed, and felled a copse].",
      "Wanted tea. Looked [under the bed|behind the hill|in the same cupboard] again.",
    ]
  }

  say(edit dice, patterns)
}

fn uses(possession: Possession) -> List<Text> {
  match possession {
    :kettle => [
      "Put the kettle on. [Fog in three counties|It takes one lake|Nothing like it].",
      "Polished the kettle until I could see my face, [and stopped|and had a fright].",
    ]
    :spoon => [
      "Stirred [the porridge|the millpond|up a small storm] with my spoon.",
      "Hung my spoon on my nose for [a full hour|the benefit of some pilgrims].",
    ]
    :pipe => [
      "Smoked my pipe. The small folk [fled the volcano|took in their washing].",
      "Blew a ring from my pipe, right round [a steeple|a flock of geese|a mountain].",
    ]
    :fiddle => [
      "Played a [jig|lament|lullaby] on my fiddle. [Only one avalanche|The wolves joined in].",
      "Tuned my fiddle, and [evicted an owl|broke every window for a mile].",
    ]
    :nightcap => [
      "Pulled my nightcap over my eyes for [forty|four hundred] winks.",
      "Aired my nightcap. [A circus tried to move in|Two ships saluted it].",
    ]
    :boot => [
      "Greased my boot. [I do wish I had two|It is a fine thing to have nearly a pair].",
      "Shooed an old woman away from my boot. [So many children|She had brought curtains].",
    ]
    :trunk => [
      "Sat on my trunk and [watched a glacier go by|meant to sort through it].",
      "Barked my shin on my trunk. [Heard in France|It has always been there].",
    ]
    :bathtub => [
      "Looked hard at my bathtub. [Perhaps next year|No need to be hasty].",
      "Chased [herons|a fishing fleet|a regatta] out of my bathtub.",
    ]
  }
}

fn practices(craft: Craft) -> List<Text> {
  match craft {
    :whistling => [
      "Did some whistling. [Every dog in the kingdom came|The windmills were grateful].",
    ]
    :knitting => ["Got on with my knitting. [Dropped a stitch on a cottage|It may be a sleeve]."]
    :dancing => [
      "Practiced my dancing. [The valley is wider now|The church bells rang by themselves].",
    ]
    :swimming => ["Went swimming. [High tide came early|Was mistaken for an island, and claimed]."]
  }
}
