// What the giant says about fetching his things after tea.
import ../diary/calendar { moment_count }
import ../diary/cast { Possession }
import ../diary/diary { Diary }
import ../diary/ledger { Good }
import ../hunt/demand { Demand }
import ../hunt/payments
import ../hunt/recovery { Dealing, left_at }
import ../hunt/sites
import ./dates
import ./grammar { number, quantity }
import ./remarks

// `fetched` is as it was after the walk.
pub fn tell(diary: Diary, fetched: [Possession], dealing: Dealing) -> Text {
  name = dealing.thing.name
  grammar.with_capitals(match dealing.outcome {
    :unproved(count) => {
      verb = if count == 1 { "is" } else { "are" }
      "I can’t claim the {name}: {number(count)} of its moves {verb} missing from the bookmarks."
    }
    :fetched_free => "{homecoming(diary, dealing.thing)}."
    :demanded(asked) => "For the {name}, {asked.keeper.they} demands my {haul(asked)}."
    :refused(asked, fault) =>
      "For the {name}, {asked.keeper.they} says that’s the wrong {fault.name}."
    :paid_for(asked) => {
      amount = payments.paid(diary, fetched, dealing.thing, asked.good())
      "{payment(diary, asked, amount)}, and {homecoming(diary, dealing.thing)}."
    }
  })
}

pub fn goods(asked: Demand) -> Text {
  if asked.good() == :ale { "ale" } else { asked.good().plural }
}

fn haul(asked: Demand) -> Text { "best haul of {goods(asked)} in {dates.short(asked.decade)}" }

fn payment(diary: Diary, asked: Demand, amount: Int) -> Text {
  if amount == asked.price(diary) { return "I paid {quantity(amount, asked.good())}" }
  match amount {
    0 => "I had no {goods(asked)} left, so {asked.keeper.they} took nothing"
    1 => "{asked.keeper.they} took my last {asked.good().singular}"
    else => "{asked.keeper.they} took my last {quantity(amount, asked.good())}"
  }
}

fn homecoming(diary: Diary, thing: Possession) -> Text {
  inner = Possession.all.first_where(it => left_at(diary, it) == :inside(thing))
  "my {thing.name} is home{if inner is some(it) { ", with my {it.name} inside" } else { "" }}"
}

// A line of the second ending. There's none for a thing that needed no fetching.
pub fn recap(diary: Diary, fetched: [Possession], thing: Possession) -> Text? {
  site = try sites.of(diary.lore(moment_count).resting_place(thing))
  if thing == :kettle or site == :home { return none }
  wrapping = if left_at(diary, thing) is :inside(outer) { "in the {outer.name} " } else { "" }
  costs = Good.all.filter_map(good => {
    amount = payments.paid(diary, fetched, thing, good)
    if amount > 0 { quantity(amount, good) } else { none }
  })

  "The {thing.name} was {wrapping}{remarks.at(site)}, and came home for {costs.first() else "nothing"}."
}
