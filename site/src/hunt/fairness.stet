// The rules that make the hunt fair, in terms of what the diary tells the reader. Nothing here
// runs, and `stet prove` proves it all.
import ../diary/calendar { moment_count }
import ../diary/cast { Possession }
import ../diary/diary { Diary }
import ../diary/laws
import ./search { is_last_move, never_moves }
import ./trail { Step, all_steps }

// Each thing is today where the last step of its trail left it.
pub proof fn trails_end_where_things_are(diary: Diary, step: Step) {
  require is_last_move(all_steps(diary), step)
  claim diary.lore(moment_count).whereabouts(step.move.possession) == step.move.to

  spec steps = all_steps(diary)
  prove steps.has(step)
  prove every moment in step.moment + 1..moment_count {
    if diary.event(moment) is :turn(:move(move)) {
      steps.has(Step { moment, move }) and move.possession != step.move.possession
    }
  }

  laws.trails_are_unbroken(diary, step.moment)
  laws.things_stay_put(diary, step.move.possession, step.moment + 1, moment_count)
}

// A thing that has no trail is still at home.
pub proof fn unmoved_things_are_home(diary: Diary, thing: Possession) {
  require never_moves(all_steps(diary), thing)
  claim diary.lore(moment_count).whereabouts(thing) == :home

  spec steps = all_steps(diary)
  prove every moment in 0..moment_count {
    if diary.event(moment) is :turn(:move(move)) {
      steps.has(Step { moment, move }) and move.possession != thing
    }
  }

  laws.things_stay_put(diary, thing, 0, moment_count)
}
