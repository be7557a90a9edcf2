// The little grammar that the diary is written in. In a pattern, "[a|b]" means either a or b, and
// one choice may be inside another.
import ../diary/cast { Place }
import ../diary/dice { Dice }
import ../diary/ledger { Good }

// Picks one of the patterns, and makes each choice in it.
pub fn say(edit dice: Dice, patterns: [Text]) -> Text {
  var text = dice.pick(patterns)

  // The last choice to open has no other inside it.
  while text.find_last('[') is some(open) {
    length = text[open..].find(']') else panic("a pattern has a choice that isn't closed")
    choices = text[open + 1..open + length].split('|').list()
    text = "{text[..open]}{dice.pick(choices)}{text[open + length + 1..]}"
  }

  text
}

// Begins each sentence with a capital, so that a pattern can put "the Abbess" anywhere.
pub fn with_capitals(text: Str) -> Text {
  sentences = text.split_text(". ").list()
  sentences
    .map(sentence => {
      first = sentence.first_bytes(1)
      "{first.upper_ascii()}{sentence[first.size..]}"
    })
    .join(". ")
}

const small_numbers: List<Text> = [
  "no", "one", "two", "three", "four", "five", "six", "seven", "eight", "nine", "ten", "eleven",
  "twelve",
]

pub fn number(count: Int) -> Text { small_numbers.get(count) else count.with_commas() }

pub fn quantity(count: Int, good: Good) -> Text {
  "{number(count)} {if count == 1 { good.singular } else { good.plural }}"
}

pub fn at(place: Place) -> Text { "{place.preposition} {place.title}" }

// Joins the items as in "this, that and the other".
pub fn series(items: [Text]) -> Text {
  if items.size < 2 { return items.join("") }
  "{items[..items.size - 1].join(", ")} and {items[items.size - 1]}"
}
