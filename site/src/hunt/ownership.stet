// How the giant proves that a thing is his.
import ../diary/cast { Possession }
import ../diary/diary { Diary, MomentNumber }
import ./trail { Step, all_steps }

// Whether the step is a move of the thing since it last left home, that leaving included.
pub spec fn is_evidence(steps: [Step], thing: Possession, step: Step) -> Bool {
  step.move.possession == thing and not any later in steps {
    later.moment > step.moment and later.move.possession == thing and later.move.from == :home
  }
}

pub spec fn is_proved(diary: Diary, bookmarks: [MomentNumber], thing: Possession) -> Bool {
  every step in all_steps(diary) {
    if is_evidence(all_steps(diary), thing, step) { bookmarks.has(step.moment) }
  }
}

// A thing is proved when this is 0.
pub fn missing_moves(diary: Diary, bookmarks: [MomentNumber], thing: Possession) -> Size {
  claim result == all_steps(diary).count(step => {
    is_evidence(all_steps(diary), thing, step) and not bookmarks.has(step.moment)
  })

  steps = all_steps(diary)
  leaving = steps.last_where(step => step.move.possession == thing and step.move.from == :home)
  since = leaving?.moment else 0
  steps.count(step => {
    step.move.possession == thing and step.moment >= since and not bookmarks.has(step.moment)
  })
}
