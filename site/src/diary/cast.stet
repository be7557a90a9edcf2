// The things, people, places and crafts that the diary tells of.
import json { Json }

// A thing can be tucked into another whose `room` is at least its `bulk`. A summary may call it by
// its `riddle` in place of its name.
pub table Possession | bulk: Int | room: Int | riddle: Str {
  kettle             | 1         | 0         | "something with a spout"
  spoon              | 1         | 0         | "something that stirs"
  pipe               | 1         | 0         | "something that smokes"
  fiddle             | 2         | 0         | "something with strings"
  nightcap           | 2         | 1         | "something with a tassel"
  boot               | 2         | 1         | "something with a heel"
  trunk              | 3         | 2         | "something with a lock"
  bathtub            | 3         | 2         | "something with a plug"
}

Possession is Json

pub table Neighbor | title: Str         | they: Str | home: Str {
  ogg              | "Cousin Ogg"       | "he"      | "Ogg’s Hovel"
  witch            | "the Marsh Witch"  | "she"     | "Witch’s Hut"
  ferryman         | "the Ferryman"     | "he"      | "Ferry"
  troll            | "the Bridge Troll" | "he"      | "Troll’s Bridge"
  abbess           | "the Abbess"       | "she"     | "Abbey"
  dragon           | "the Old Dragon"   | "she"     | "Dragon’s Lair"
}

pub table Place | title: Str            | preposition: Str {
  wood          | "Crow Wood"           | "in"
  mere          | "the Black Mere"      | "by"
  crag          | "the High Crag"       | "on"
  caves         | "the Salt Caves"      | "in"
  stones        | "the Standing Stones" | "among"
  sands         | "Gull Sands"          | "on"
}

pub table Craft | verb: Str {
  whistling     | "whistle"
  knitting      | "knit"
  dancing       | "dance"
  swimming      | "swim"
}
