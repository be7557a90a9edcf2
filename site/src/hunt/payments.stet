// What he has paid for his things, and what that leaves in store. Both are worked out from the
// order in which he fetched them, so there's no saved figure that could go wrong.
import ../diary/calendar { moment_count }
import ../diary/cast { Possession }
import ../diary/diary { Diary }
import ../diary/ledger { Amount, Good }
import ./demand { demand_for }

// How much of this good the thing costs, if he can afford it.
pub fn price(diary: Diary, thing: Possession, good: Good) -> Amount {
  claim never panics except ["deep recursion"]
  claim terminates

  if demand_for(diary, thing) is some(it) and it.good() == good { it.price(diary) } else { 0 }
}

fn asked(diary: Diary, fetched: [Possession], thing: Possession, good: Good) -> Int {
  if fetched.has(thing) { price(diary, thing, good) } else { 0 }
}

pub fn left(diary: Diary, fetched: [Possession], good: Good) -> Int {
  bill = Possession.all.sum(it => asked(diary, fetched, it, good))

  // When he's short they take all that he has, and he owes nothing more.
  max(diary.account(good, moment_count).in_store() - bill, 0)
}

pub fn paid(diary: Diary, fetched: [Possession], thing: Possession, good: Good) -> Int {
  rank = fetched.find(thing) else return 0
  min(price(diary, thing, good), left(diary, fetched[..rank], good))
}

// He pays the price, or all that he has. It changes no other payment, and is never paid again.
pub proof fn each_thing_is_paid_for_once(diary: Diary, fetched: [Possession], good: Good) {
  require not fetched.is_empty()

  spec earlier = fetched[..fetched.size - 1]
  spec latest = fetched[fetched.size - 1]
  spec due = if earlier.has(latest) {
    0
  } else {
    min(price(diary, latest, good), left(diary, earlier, good))
  }

  claim left(diary, fetched, good) == left(diary, earlier, good) - due
  claim every it: Possession {
    paid(diary, fetched, it, good)
      == paid(diary, earlier, it, good) + if it == latest { due } else { 0 }
  }

  prove every it: Possession { fetched.has(it) == (earlier.has(it) or it == latest) }
  sum_differs_at(
    Possession.all,
    Int(latest),
    it => asked(diary, fetched, it, good),
    it => asked(diary, earlier, it, good),
  )
}

pub proof fn the_books_balance(diary: Diary, fetched: [Possession], good: Good) {
  claim left(diary, fetched, good) + Possession.all.sum(it => paid(diary, fetched, it, good))
    == diary.account(good, moment_count).in_store()
  claim left(diary, fetched, good) >= 0
  claim every it: Possession {
    0 <= paid(diary, fetched, it, good) <= price(diary, it, good)
  }

  if fetched.last() is some(latest) {
    earlier = fetched[..fetched.size - 1]
    the_books_balance(diary, earlier, good)
    each_thing_is_paid_for_once(diary, fetched, good)
    sum_differs_at(
      Possession.all,
      Int(latest),
      it => paid(diary, fetched, it, good),
      it => paid(diary, earlier, it, good),
    )
  } else {
    prove Possession.all.sum(it => asked(diary, fetched, it, good)) == 0
    prove Possession.all.sum(it => paid(diary, fetched, it, good)) == 0
  }
}

pub proof fn free_things_leave_the_store_alone(
  diary: Diary,
  fetched: [Possession],
  other: [Possession],
  good: Good,
) {
  require every it: Possession {
    fetched.has(it) == other.has(it) or price(diary, it, good) == 0
  }

  claim left(diary, fetched, good) == left(diary, other, good)

  prove Possession.all.sum(it => asked(diary, fetched, it, good))
    == Possession.all.sum(it => asked(diary, other, it, good))
}
