// The hunt for the kettle: what the bookmarks show so far, and what comes of going to look.
import ../diary/cast { Possession }
import ../diary/diary { MomentNumber }
import ../diary/lore { Lore }
import ./sites { Site }
import ./trail { Step }

// The last move of the kettle, then the last of the thing that it went into, and so on outward.
pub fn solution(steps: [Step]) -> List<Step> {
  var chain = List<Step>()
  var thing = Possession.kettle
  while steps.last_where(step => step.move.possession == thing) is some(last) {
    chain.push(last)
    :inside(container) = last.move.to else break
    thing = container
  }

  chain
}

// The thing whose last move the reader has to find next, or none once they've all been found.
pub fn quarry(steps: [Step], bookmarks: [MomentNumber]) -> Possession? {
  solution(steps).first_where(step => not bookmarks.has(step.moment))?.move.possession
}

// If he doesn't find the kettle, he sees whatever else of his is there.
pub type Finding = kettle | only(List<Possession>)

// The giant looks inside a thing only if a bookmark shows that he tucked something into it.
pub fn look(today: Lore, steps: [Step], bookmarks: [MomentNumber], site: Site) -> Finding {
  spec is_there = sites.of(today.resting_place(:kettle)) == site
  claim if result == :kettle { is_there }

  // A reader who has bookmarked the whole way there is never turned away.
  claim if is_there and quarry(steps, bookmarks) is none { result == :kettle }

  knows_what_to_open =
    solution(steps).all(step => step.move.to is not :inside(_) or bookmarks.has(step.moment))
  if knows_what_to_open and sites.of(today.resting_place(:kettle)) == site { return :kettle }
  :only(Possession.all.filter(thing => sites.of(today.whereabouts(thing)) == site))
}
