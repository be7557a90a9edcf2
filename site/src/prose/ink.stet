// Finds the words of a passage that are about a possession, so that they can be in its ink.
import ../diary/cast { Possession }

pub data Phrase { text: Text, about: Possession? }

data Mention { start: Int, end: Int, possession: Possession }

pub fn phrases(text: Str) -> List<Phrase> {
  var found = List<Phrase>()
  var rest = text[..]
  while first_mention(rest) is some(mention) {
    found.push(Phrase { text: rest[..mention.start], about: none })
    found.push(Phrase { text: rest[mention.start..mention.end], about: mention.possession })
    rest = rest[mention.end..]
  }

  found.push(Phrase { text: rest, about: none })
  found
}

fn first_mention(text: Str) -> Mention? {
  var mentions = List<Mention>()
  for possession in Possession.all {
    for words in [possession.name, possession.riddle] {
      start = text.find_bytes(words) else continue
      mentions.push(Mention { start, end: start + words.size, possession })
    }
  }

  mentions.min_by(mention => mention.start)
}
