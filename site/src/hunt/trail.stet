// A possession's trail, as far as the reader has bookmarked it.
import ../diary/calendar { Span, whole_diary }
import ../diary/cast { Possession }
import ../diary/diary { Diary, MomentNumber, TurningPoint }
import ../diary/lore { Move, fits }

pub data Step { key moment: MomentNumber, move: Move } where fits(move.possession, move.to)

// Every move of every possession, in order.
pub fn all_steps(diary: Diary) -> List<Step> {
  claim every step: Step {
    result.has(step) == (diary.event(step.moment) == :turn(:move(step.move)))
  }

  claim every later in 0..result.size {
    every earlier in 0..later { result[earlier].moment < result[later].moment }
  }

  claim never panics
  claim terminates

  prove every step: Step {
    diary.turning_points(whole_diary)
        .has(TurningPoint { moment: step.moment, turn: :move(step.move) })
      == (diary.event(step.moment) == :turn(:move(step.move)))
  }

  diary.turning_points(whole_diary).filter_map(point => {
    if point.turn is :move(move) { Step { moment: point.moment, move } } else { none }
  })
}

pub fn Step.span(self) -> Span { Span.around(@moment, :moment) }

// Tucking one thing into another is on the trail of both.
pub fn Step.concerns(self, possession: Possession) -> Bool {
  @move.possession == possession or @move.to == :inside(possession)
}

// The steps of one possession's trail.
pub fn steps_of(possession: Possession, steps: [Step]) -> List<Step> {
  // It has all of the thing's own moves, in order. The rest are of what was tucked into it.
  claim result.filter(it => it.move.possession == possession)
    == steps.filter(it => it.move.possession == possession)
  claim every step: Step {
    if step.move.possession != possession {
      result.has(step) == (steps.has(step) and step.move.to == :inside(possession))
    }
  }

  steps.filter(step => step.concerns(possession))
}

// A gap stands for steps that have yet to be found. The first of them is somewhere in `lead`.
pub type Link = found(Step) | gap(step_count: Int, lead: Span)

spec fn steps_in(link: Link) -> Int {
  if link is :gap(step_count, _) { step_count } else { 1 }
}

spec fn shown_in(link: Link) -> [Step] {
  if link is :found(step) { [step] } else { [] }
}

pub fn links(steps: [Step], bookmarks: [MomentNumber]) -> List<Link> {
  // The bookmarked steps are shown in order, and the gaps count all the others.
  claim result.flat_map(shown_in) == steps.filter(step => bookmarks.has(step.moment))
  claim result.sum(steps_in) == steps.size

  // A step has as many before it as it really had, so a trail never seems to end early.
  claim every i, link in result {
    if link is :found(step) { steps.get(result[..i].sum(steps_in)) == step }
  }

  // A lead never misleads: the first step that its gap stands for is in it, and is still to find.
  claim every i, link in result {
    if link is :gap(_, lead) {
      steps.get(result[..i].sum(steps_in)) is some(step)
        and not bookmarks.has(step.moment)
        and lead.start() <= step.moment < lead.end()
    }
  }

  // The first lead is a century, and it takes a bookmark to get a year.
  claim every i, link in result {
    if link is :gap(step_count, lead) {
      step_count > 0
        and if i == 0 {
          lead.level == :century
        } else {
          lead.level == :year and result[i - 1] is :found(_)
        }
    }
  }

  var chain = List<Link>()
  for step in steps {
    if bookmarks.has(step.moment) {
      chain.push(:found(step))
    } else if chain.last() is some(:gap(step_count, lead)) {
      chain[chain.size - 1] = :gap(step_count + 1, lead)
    } else {
      // Having the step before jogs the giant's memory.
      chain.push(:gap(1, Span.around(step.moment, if chain.is_empty() { :century } else { :year })))
    }
  }

  chain
}
