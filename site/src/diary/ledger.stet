// How many goods the giant had gained and lost by any morning of his life.
//
// The totals for all nine hundred years are settled first. They're shared between the two halves
// of that time, and so on down, so a morning is reached in nineteen steps, and none of the days
// before it has to be written.
import ./calendar { day_count }
import ./dice { Dice, Seed }

part proofs/ledger

pub table Good | singular: Str   | plural: Str {
  sheep        | "sheep"         | "sheep"
  cheese       | "cheese"        | "cheeses"
  turnip       | "turnip"        | "turnips"
  ale          | "barrel of ale" | "barrels of ale"
  boulder      | "boulder"       | "boulders"
}

// The number of days that are over.
pub type Morning = Int where 0 <= it <= day_count

pub type Amount = Int where 0 <= it <= 1_000_000

// The running totals for one good. He can't have lost more than he has gained.
pub data Account { gained: Amount, lost: Amount } where lost <= gained

pub fn Account.in_store(self) -> Amount { @gained - @lost }

// Whether the totals could have grown into `later`.
pub fn Account.leads_to(self, later: Account) -> Bool {
  @gained <= later.gained and @lost <= later.lost
}

// Some days, and the account on either side of them.
data Stretch { start: Morning, end: Morning, opening: Account, closing: Account }
  where start < end and opening.leads_to(closing)

pub fn account_on(seed: Seed, good: Good, morning: Morning) -> Account {
  narrow(seed, good, lifetime(seed, good), morning)
}

fn lifetime(seed: Seed, good: Good) -> Stretch {
  claim result.start == 0 and result.end == day_count

  var dice = Dice(seed, :ledger, Int(good), 0)
  inherited = 10 + dice.below(30)
  gained = 150_000 + dice.below(150_000)
  left_over = 10 + dice.below(90)
  Stretch {
    start: 0,
    end: day_count,
    opening: Account { gained: inherited, lost: 0 },
    closing: Account { gained, lost: gained - left_over },
  }
}

fn narrow(seed: Seed, good: Good, stretch: Stretch, morning: Morning) -> Account {
  claim stretch.opening.leads_to(result) and result.leads_to(stretch.closing)
  decreases stretch.end - stretch.start

  if morning <= stretch.start { return stretch.opening }
  if morning >= stretch.end { return stretch.closing }
  (earlier, later) = halve(seed, good, stretch)
  narrow(seed, good, if morning < later.start { earlier } else { later }, morning)
}

fn halve(seed: Seed, good: Good, stretch: Stretch) -> (Stretch, Stretch) {
  require stretch.end - stretch.start >= 2
  claim result.0.start == stretch.start and result.0.opening == stretch.opening
  claim result.0.end == result.1.start and result.0.closing == result.1.opening
  claim result.1.end == stretch.end and result.1.closing == stretch.closing

  middle = (stretch.start + stretch.end) / 2
  var dice = Dice(seed, :ledger, Int(good), middle)
  account = account_midway(edit dice, stretch)
  (
    Stretch { ..stretch, end: middle, closing: account },
    Stretch { ..stretch, start: middle, opening: account },
  )
}

// Over more days than this, losses keep pace with gains, so that the store stays a sensible size.
const carefree_days = 12

fn account_midway(edit dice: Dice, stretch: Stretch) -> Account {
  claim stretch.opening.leads_to(result) and result.leads_to(stretch.closing)

  (opening, closing) = (stretch.opening, stretch.closing)
  days = stretch.end - stretch.start
  gained = opening.gained + first_share(edit dice, closing.gained - opening.gained, days)
  lost = if days <= carefree_days {
    opening.lost + first_share(edit dice, closing.lost - opening.lost, days)
  } else {
    usual_store = (opening.in_store() + closing.in_store()) / 2
    gained - (usual_store + dice.wobble(u16(min(days / 4, 40)))).abs()
  }

  Account { gained, lost: lost.clamp(opening.lost, min(closing.lost, gained)) }
}

// How much of an amount falls in the first half of some days. Over a few days it's all or nothing,
// so that goods come by the armful, and not one each day.
fn first_share(edit dice: Dice, amount: Amount, days: Int) -> Amount {
  claim result <= amount
  claim if days > carefree_days and amount >= 30 { amount <= 3 * result <= 2 * amount }

  if days <= 3 {
    return if dice.one_in(2) { amount } else { 0 }
  }

  percent = 50 + dice.wobble(if days <= carefree_days { 30 } else { 7 })
  amount * percent / 100
}

// Nothing that was gained or lost is ever struck out later.
pub proof fn totals_only_grow(seed: Seed, good: Good, first: Morning, second: Morning) {
  require first <= second
  claim account_on(seed, good, first).leads_to(account_on(seed, good, second))

  grows_within(seed, good, lifetime(seed, good), first, second)
}

proof fn grows_within(seed: Seed, good: Good, stretch: Stretch, first: Morning, second: Morning) {
  require first <= second
  claim narrow(seed, good, stretch, first).leads_to(narrow(seed, good, stretch, second))
  decreases stretch.end - stretch.start

  if stretch.start < first and second < stretch.end {
    (earlier, later) = halve(seed, good, stretch)
    grows_within(seed, good, earlier, first, second)
    grows_within(seed, good, later, first, second)
  }
}
