// The hunt for the kettle: what the bookmarks show so far, and what comes of going to look.
import ../diary/cast { Possession }
import ../diary/diary { MomentNumber }
import ../diary/lore { Lore }
import ./sites { Site }
import ./trail { Step }

pub spec fn is_last_move(steps: [Step], step: Step) -> Bool {
  any i in 0..steps.size {
    steps[i] == step
      and every later in i + 1..steps.size { steps[later].move.possession != step.move.possession }
  }
}

pub spec fn never_moves(steps: [Step], thing: Possession) -> Bool {
  every step in steps { step.move.possession != thing }
}

// The last move of the kettle, then the last of the thing that it went into, and so on outward.
pub fn solution(steps: [Step]) -> List<Step> {
  claim every step in result { is_last_move(steps, step) }

  // It starts with the kettle, skips no container, and only stops when there's nothing to follow.
  claim result.is_empty() == never_moves(steps, :kettle)
  claim if result.first() is some(first) { first.move.possession == :kettle }
  claim every i in 1..result.size { result[i - 1].move.to == :inside(result[i].move.possession) }
  claim if result.last() is some(end) and end.move.to is :inside(it) { never_moves(steps, it) }
  claim never panics
  claim terminates

  var chain = List<Step>()
  var thing = Possession.kettle
  while steps.last_where(step => step.move.possession == thing) is some(last) {
    // The chain so far leads from the kettle out to this thing.
    invariant if chain.last() is some(end) {
      chain[0].move.possession == :kettle and end.move.to == :inside(thing)
    } else {
      thing == :kettle
    }

    invariant chain.size < thing.bulk
    decreases 3 - thing.bulk

    chain.push(last)
    :inside(container) = last.move.to else break
    thing = container
  }

  chain
}

// The thing whose last move the reader has to find next, or none once they've all been found.
pub fn quarry(steps: [Step], bookmarks: [MomentNumber]) -> Possession? {
  spec chain = solution(steps)
  claim (result is none) == every step in chain { bookmarks.has(step.moment) }

  // He gives away no container until the reader has found all the steps that lead to it.
  claim if result is some(thing) {
    any next in 0..chain.size {
      chain[next].move.possession == thing
        and not bookmarks.has(chain[next].moment)
        and every earlier in 0..next { bookmarks.has(chain[earlier].moment) }
    }
  }

  solution(steps).first_where(step => not bookmarks.has(step.moment))?.move.possession
}

// If he doesn't find the kettle, he sees `only` whatever else of his is there. Once he has found
// it he stops searching, and just sees the `sights`.
pub type Finding = kettle | only(List<Possession>) | sights(List<Possession>)

// The giant looks inside a thing only if a bookmark shows that he tucked something into it. `home`
// has what he has picked up. Once he has found the kettle, it has that and all else that's at home.
pub fn look(
  today: Lore,
  steps: [Step],
  bookmarks: [MomentNumber],
  site: Site,
  home: [Possession] = [],
) -> Finding {
  spec is_found = home.has(:kettle)
  spec is_there = not is_found and sites.of(today.resting_place(:kettle)) == site

  // The hidings are all that he needs to be shown, and he needs every one.
  spec is_shown = every step in solution(steps) {
    if step.move.to is :inside(_) { bookmarks.has(step.moment) }
  }

  claim (result == :kettle) == (is_there and is_shown)

  // Otherwise he sees just what's lying there, and nothing that's inside something else. What he
  // has picked up is at home.
  claim if result is :only(seen) {
    every thing: Possession {
      seen.has(thing)
        == if home.has(thing) { site == :home } else { sites.of(today.whereabouts(thing)) == site }
    }
  }

  // A kettle that's been found is never missed or found again, whatever the bookmarks are.
  claim (result is :sights(_)) == is_found

  // What's at home is seen there and nowhere else, and the rest are where the diary left them.
  claim if result is :sights(seen) {
    seen.has(:kettle) == (site == :home) and every thing: Possession {
      seen.has(thing)
        == if home.has(thing) {
          site == :home
        } else {
          today.whereabouts(thing) == site.whereabouts()
        }
    }
  }

  claim never panics except ["deep recursion"]
  claim terminates

  in_the_open = Possession.all.filter(thing => {
    if home.has(thing) { return site == :home }
    sites.of(today.whereabouts(thing)) == site
  })

  if home.has(:kettle) { return :sights(in_the_open) }

  knows_what_to_open =
    solution(steps).all(step => step.move.to is not :inside(_) or bookmarks.has(step.moment))
  if knows_what_to_open and sites.of(today.resting_place(:kettle)) == site { return :kettle }
  :only(in_the_open)
}
