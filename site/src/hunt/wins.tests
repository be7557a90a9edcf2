// A tab fetches a thing, while it hasn't yet heard of the latest few prizes that were saved. Or a
// tab on an earlier release does, which hears of none.
type Errand = walk(thing: Possession, unheard: u8) | earlier_walk(Possession)

test "every tab agrees on the order of fetchings, and a walk that has heard all goes last" (
  errands: List<Errand>,
) {
  var saved = List<Prize>(), earlier = Recovery {}
  for errand in errands {
    before = recovery_from(saved, earlier).fetched
    (thing, goes_last) = match errand {
      :walk(thing, unheard) => {
        heard = max(saved.size - Int(unheard % 4), 0)
        var known = recovery_from(saved[..heard], earlier)
        has_heard_all = heard == saved.size
        if not known.fetched.has(thing) { known.fetched.push(thing) }
        saved += prizes_in(known)
        (thing, has_heard_all)
      }
      :earlier_walk(thing) => {
        earlier.fetched.push(thing)
        (thing, true)
      }
    }

    after = recovery_from(saved, earlier).fetched
    expected = if before.has(thing) { before } else { before + [thing] }
    expect after.sorted_by(it => Int(it)) == expected.sorted_by(it => Int(it))
    if goes_last { expect after == expected }
    expect recovery_from(saved.reversed(), earlier).fetched == after
  }
}

test "two things that were fetched at once come after what both tabs knew of" {
  first = prizes_in(Recovery { fetched: [:bathtub, :nightcap] })
  second = prizes_in(Recovery { fetched: [:bathtub, :fiddle] })
  expect recovery_from(first + second, Recovery {}).fetched == [:bathtub, :fiddle, :nightcap]
}

test "an earlier release's order stands, even if it saved a thing twice" {
  earlier = Recovery { fetched: [:nightcap, :pipe, :nightcap, :spoon] }
  expect recovery_from([], earlier).fetched == [:nightcap, :pipe, :spoon]
}
