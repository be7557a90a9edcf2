// What there is to say about each neighbor and each place.
import ../diary/cast { Neighbor, Place }

// Each of these follows "he" or "she".
pub fn habits(neighbor: Neighbor) -> List<Text> {
  match neighbor {
    :ogg => [
      "still says he is taller",
      "has had an idea, and is lying down",
      "was eating his fence",
      "has been arguing with a windmill, and losing",
      "asked which of us is the cousin",
      "has trained a cow to sit on his finger",
      "is growing a hedge, on purpose, he says",
      "told the joke again",
    ]
    :witch => [
      "read my palm, on foot",
      "introduced a toad as her husband",
      "says my warts show promise",
      "foresaw my visit, by the ripples in her soup",
      "tried to shrink me, and managed one ear",
      "had me hold her hut still while she swept",
      "wants a toenail, for a roof",
      "cursed me, but only out of habit",
    ]
    :ferryman => [
      "still will not take me across",
      "says the river was wetter once",
      "asked me not to paddle",
      "has never seen what people want with the other side",
      "let me blow on the sail, once",
      "showed me the size of a pike, and I was polite",
      "says my ankles are a danger to shipping",
      "was asleep, so I moved the far bank closer",
    ]
    :troll => [
      "charged me for stepping over",
      "talked of goats",
      "has a new riddle, with the old answer",
      "is thinking of a second arch",
      "says nobody trip-traps like they used to",
      "was combing his moss",
      "finds me bad for trade, but good for shade",
      "has put his prices up",
    ]
    :abbess => [
      "had me dust the belfry",
      "prayed for my lower half",
      "asked me to whisper more quietly",
      "wonders if I would stand between her roses and the wind",
      "is not the one I first met, but it is the same hat",
      "asked if I could see heaven from up here",
      "has put me in the margin of a psalm",
      "wants the weathercock back",
    ]
    :dragon => [
      "was counting, and had to start again",
      "singed my eyebrows fondly",
      "has gone off knights",
      "remembers when all this was lava",
      "calls me her little one",
      "has a cough, and the heath is on fire",
      "cannot get the princess to leave",
      "opened one eye, which is a great compliment",
    ]
  }
}

pub fn sights(place: Place) -> List<Text> {
  match place {
    :wood => [
      "The oaks tickle",
      "Something has nested in my ear",
      "The crows discussed me",
      "A woodcutter made a start on my leg",
      "Combed the pines all one way",
      "Two children asked if I had seen their crumbs",
      "Patted a bear",
      "Somebody has carved a heart on my heel",
    ]
    :mere => [
      "Something looked up, and I looked down",
      "It is ankle deep, and said to be bottomless",
      "Frogs",
      "An arm offered me a sword, but I had nothing in my teeth",
      "Only part of my reflection fits",
      "A swan threatened me, and I left",
      "Blew some waves for the ducks",
      "It is no less black",
    ]
    :crag => [
      "Got a cloud in my eye",
      "An eagle flew into my knee",
      "I could see my house, as I always can",
      "A climber planted a flag on my shoulder",
      "Said boo, and waited for it to come back",
      "The hermit was out",
      "It is a nice change to look up at something",
      "Scratched my back on the summit",
    ]
    :caves => [
      "The echo had nothing new to say",
      "Licked the wall",
      "The bats and I kept to our own sides",
      "Got stuck, and called it a rest",
      "Somebody has painted me, with too many spears",
      "Bumped my head, and now there is a skylight",
      "Listened to a drip",
      "The miners took my stomach for a rockfall",
    ]
    :stones => [
      "Straightened one",
      "They look like Grandfather’s teeth",
      "A druid asked me to move",
      "It was only ever a game of skittles",
      "Moved one an inch, and spoiled the solstice",
      "Counted them twice, and got two answers",
      "A scholar explained them to me, wrongly",
      "They are good listeners",
    ]
    :sands => [
      "The tide went round me",
      "Put a whale back",
      "My footprint has been made a harbor",
      "Built a sandcastle, and a baron moved in",
      "Held a wreck to my ear, and heard the sea",
      "A crab did its best",
      "The gulls think I am a cliff",
      "Waved to a ship, which surrendered",
    ]
  }
}
