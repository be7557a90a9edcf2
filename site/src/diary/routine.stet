// At which moments of a day its gains and losses happen.
//
// The giant sees to his goods one after another, in an order that changes daily. At each chore he
// gains one good and loses the one from the chore before. So a good never goes before the day's
// supply of it has come, and five goods take six chores. The seventh moment is kept free.
import ./calendar { moments_a_day }
import ./dice { Dice, Seed }
import ./ledger { Good }

// Which of a day's moments this is.
pub type Hour = Int where 0 <= it < moments_a_day

pub type Routine {
  pub readonly free_hour: Hour,
  shift: Int where 0 <= it < 5,
  stride: Int where 1 <= it < 5,
}

pub fn Routine.new(seed: Seed, day: Int) -> Routine {
  var dice = Dice(seed, :routine, 0, day)
  Routine { free_hour: dice.below(moments_a_day), shift: dice.below(5), stride: 1 + dice.below(4) }
}

// Five is a prime, so every stride gives each good a chore of its own.
fn Routine.chore(self, good: Good) -> Int { (Int(good) * @stride + @shift) % 5 }

fn Routine.hour_of(self, chore: Int) -> Hour {
  if chore < @free_hour { chore } else { chore + 1 }
}

pub fn Routine.gain_hour(self, good: Good) -> Hour { @hour_of(@chore(good)) }

pub fn Routine.loss_hour(self, good: Good) -> Hour {
  claim result > @gain_hour(good)

  @hour_of(@chore(good) + 1)
}

pub fn Routine.good_gained_at(self, hour: Hour) -> Good? {
  claim every good: Good { (result == good) == (@gain_hour(good) == hour) }

  Good.all.first_where(good => @gain_hour(good) == hour)
}

pub fn Routine.good_lost_at(self, hour: Hour) -> Good? {
  claim every good: Good { (result == good) == (@loss_hour(good) == hour) }

  Good.all.first_where(good => @loss_hour(good) == hour)
}
