// What the giant says to the reader.
import ../diary/calendar { Span }
import ../diary/cast { Possession }
import ../hunt/sites { Site }
import ../hunt/trail { Step }
import ./dates
import ./grammar

pub fn advice(quarry: Possession?, has_bookmarks: Bool) -> Text {
  match quarry {
    none => "So that’s where it went! Point to the place on the map, and I’ll go and look."
    some(:kettle) if has_bookmarks =>
      "Ah, I remember that. But where did my kettle go last of all? Look for its last doodle."
    some(:kettle) => "I’ve mislaid my kettle. It’ll be in my diary somewhere. Pick a sentence, and read between the lines."
    some(container) => "Inside my {container.name}! Of course. Now, what became of that in the end?"
  }
}

pub fn thanks(wanted: Possession?) -> Text { "Tea at last! {request(wanted)}" }

pub fn request(wanted: Possession?) -> Text {
  if wanted is some(thing) { "Now, where’s my {thing.name}?" } else { "Everything is home." }
}

pub fn disappointment(site: Site, things: [Possession]) -> Text {
  if things.is_empty() { return "No kettle {at(site)}, nor anything else of mine." }
  "I saw no kettle {at(site)}. Only {mine(things)}."
}

pub fn pickup(thing: Possession) -> Text { "My {thing.name} is home." }

pub fn postponement(thing: Possession) -> Text {
  "That’s my {thing.name} all right, but it can wait until after tea."
}

pub fn sights(site: Site, things: [Possession]) -> Text {
  if things.is_empty() { return "I saw nothing of mine {at(site)}." }
  "I saw {mine(things)} {at(site)}."
}

fn mine(things: [Possession]) -> Text { grammar.series(things.map(thing => "my {thing.name}")) }

pub fn at(site: Site) -> Text {
  match site {
    :home => "at home"
    :house(neighbor) => "at {neighbor.title}’s"
    :wild(place) => grammar.at(place)
  }
}

// One step of the story that he tells once the kettle is found.
pub fn recap(step: Step) -> Text {
  fate = match step.move.to {
    :home => "came home"
    :held_by(neighbor) => "went to {neighbor.title}"
    :lost(place) => "was left {grammar.at(place)}"
    :inside(container) => "went into the {container.name}"
  }

  "In {dates.in_words(Span.around(step.moment, :year))} the {step.move.possession.name} {fate}."
}
