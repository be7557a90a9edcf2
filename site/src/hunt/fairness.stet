// The rules that make the hunt fair, in terms of what the diary tells the reader. Nothing here
// runs, and `stet prove` proves it all.
import ../diary/calendar { moment_count }
import ../diary/cast { Possession }
import ../diary/diary { Diary, MomentNumber }
import ../diary/laws
import ../diary/lore { Lore, Move }
import ./search { is_last_move, look, never_moves, quarry, solution }
import ./sites { Site }
import ./trail { Step, all_steps }

// Each thing is today where the last step of its trail left it.
pub proof fn trails_end_where_things_are(diary: Diary, step: Step) {
  require is_last_move(all_steps(diary), step)
  claim diary.lore(moment_count).whereabouts(step.move.possession) == step.move.to

  spec steps = all_steps(diary)
  prove steps.has(step)
  prove every moment in step.moment + 1..moment_count {
    if diary.event(moment) is :turn(:move(move)) {
      steps.has(Step { moment, move }) and move.possession != step.move.possession
    }
  }

  laws.trails_are_unbroken(diary, step.moment)
  laws.things_stay_put(diary, step.move.possession, step.moment + 1, moment_count)
}

// A thing that has no trail is still at home.
pub proof fn unmoved_things_are_home(diary: Diary, thing: Possession) {
  require never_moves(all_steps(diary), thing)
  claim diary.lore(moment_count).whereabouts(thing) == :home

  spec steps = all_steps(diary)
  prove every moment in 0..moment_count {
    if diary.event(moment) is :turn(:move(move)) {
      steps.has(Step { moment, move }) and move.possession != thing
    }
  }

  laws.things_stay_put(diary, thing, 0, moment_count)
}

// Whether the thing is `outer` itself, or is somewhere inside it.
pub spec fn is_within(lore: Lore, thing: Possession, outer: Possession) -> Bool {
  decreases 3 - thing.bulk

  thing == outer or (lore.whereabouts(thing) is :inside(next) and is_within(lore, next, outer))
}

// To reach the kettle he has to open each container round it, and he only opens one if a bookmark
// is at a moment that tells of what he tucked into it.
pub proof fn he_opens_only_what_bookmarks_show(
  diary: Diary,
  bookmarks: [MomentNumber],
  site: Site,
  thing: Possession,
  container: Possession,
) {
  spec today = diary.lore(moment_count)
  spec hiding = Move { possession: thing, from: :home, to: :inside(container) }

  require is_within(today, :kettle, thing) and today.whereabouts(thing) == :inside(container)
  require look(today, all_steps(diary), bookmarks, site) == :kettle

  claim any moment in bookmarks { diary.event(moment) == :turn(:move(hiding)) }

  spec chain = solution(all_steps(diary))
  if chain.is_empty() {
    unmoved_things_are_home(diary, :kettle)
  } else {
    // Each thing round the kettle has a step in the solution, which needs its bookmark.
    solution_has_each_layer(diary, 0, thing)
    if chain.first_where(it => it.move.possession == thing) is some(step) {
      trails_end_where_things_are(diary, step)
      prove all_steps(diary).has(step) and bookmarks.has(step.moment)
      prove diary.event(step.moment) == :turn(:move(hiding))
    }
  }
}

proof fn solution_has_each_layer(diary: Diary, depth: Size, thing: Possession) {
  spec today = diary.lore(moment_count)
  spec chain = solution(all_steps(diary))

  require depth < chain.size and is_within(today, chain[depth].move.possession, thing)
  require today.whereabouts(thing) != :home

  claim any step in chain { step.move.possession == thing }

  decreases chain.size - depth

  trails_end_where_things_are(diary, chain[depth])
  if chain[depth].move.possession != thing and chain[depth].move.to is :inside(container) {
    if depth + 1 < chain.size {
      solution_has_each_layer(diary, depth + 1, thing)
    } else {
      unmoved_things_are_home(diary, container)
    }
  }
}

// Once the reader has bookmarked the steps that he asks for, one spot on the map has the kettle.
pub proof fn every_hunt_can_be_won(diary: Diary, bookmarks: [MomentNumber]) {
  spec today = diary.lore(moment_count)
  spec steps = all_steps(diary)

  require every step in solution(steps) { bookmarks.has(step.moment) }

  // Each of those is a move that the diary tells of, so it can be found and bookmarked.
  claim every step in solution(steps) { diary.event(step.moment) == :turn(:move(step.move)) }
  claim quarry(steps, bookmarks) is none
  claim any site in sites.all { look(today, steps, bookmarks, site) == :kettle }

  prove every step in solution(steps) { steps.has(step) }

  // The spot is wherever the outermost thing round the kettle is.
  prove sites.of(today.resting_place(:kettle)) is some(site) and sites.all.has(site)
}

// It takes three steps, and the kettle is only ever found where the last of them says.
pub proof fn the_third_step_gives_the_spot(diary: Diary, bookmarks: [MomentNumber], site: Site) {
  spec steps = all_steps(diary)
  spec chain = solution(steps)
  claim chain.size == 3
  claim if look(diary.lore(moment_count), steps, bookmarks, site) == :kettle {
    chain.last()?.move.to == site.whereabouts()
  }

  // The steps match where things are today, and there are two containers.
  laws.the_kettle_is_well_hidden(diary)
  prove every step in chain {
    diary.lore(moment_count).whereabouts(step.move.possession) == step.move.to
  } by {
    trails_end_where_things_are(diary, step)
  }

  prove every thing: Possession {
    if never_moves(steps, thing) { diary.lore(moment_count).whereabouts(thing) == :home }
  } by {
    unmoved_things_are_home(diary, thing)
  }

  prove diary.lore(moment_count).resting_place(:kettle) == chain[2].move.to
}
