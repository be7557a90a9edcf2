// What he has paid for his things, and what that leaves in store. Both are worked out from the
// order in which he fetched them, so there's no saved figure that could go wrong.
import ../diary/calendar { moment_count }
import ../diary/cast { Possession }
import ../diary/diary { Diary }
import ../diary/ledger { Amount, Good }
import ./demand { demand_for }

// How much of this good the thing costs, if he can afford it.
pub fn price(diary: Diary, thing: Possession, good: Good) -> Amount {
  if demand_for(diary, thing) is some(it) and it.good() == good { it.price(diary) } else { 0 }
}

pub fn left(diary: Diary, fetched: [Possession], good: Good) -> Int {
  asked = Possession.all.sum(it => if fetched.has(it) { Int(price(diary, it, good)) } else { 0 })

  // When he's short they take all that he has, and he owes nothing more.
  max(diary.account(good, moment_count).in_store() - asked, 0)
}

pub fn paid(diary: Diary, fetched: [Possession], thing: Possession, good: Good) -> Int {
  turn = fetched.find(thing) else return 0
  min(price(diary, thing, good), left(diary, fetched[..turn], good))
}
