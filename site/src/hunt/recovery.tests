import ../diary/dice { Seed }
import ../helpers { moment_at, moves_on }
import ./trail { all_steps }

test "a proof needs the moves since the thing last left home, and no earlier ones" {
  diary = Diary(1)
  expect [Possession.pipe, :fiddle, :nightcap, :bathtub].map(it => missing_moves(diary, [], it))
    == [1, 2, 1, 3]
  expect missing_moves(diary, moves_on(1, ["8.8.2.12.15"]), :nightcap) == 0
  expect missing_moves(diary, moves_on(1, [each("8.3.5.8.29", "7.5.5.11.27")]), :fiddle) == 1
}

test "an offer can't be made before its demand, and an unproved thing gets no demand" {
  diary = Diary(1)
  var recovery = Recovery {}
  recovery.set_offer(diary, :pipe, moment_at("9.8.10.6.25.2"))
  expect recovery.walk(diary, [], :house(:dragon))
    == [Dealing { thing: :pipe, outcome: :unproved(1) }]
  expect recovery == Recovery {}
}

test "a saved offer that couldn't have been made counts as none, even on the right day" {
  diary = Diary(1)
  var recovery = Recovery { demanded: [:pipe] }
  recovery.offers[:pipe] = moment_at(each("9.8.10.6.25.3", "9.9.1.1.3.6"))
  expect recovery.outcome(diary, moves_on(1, ["9.8.3.5.18"]), :pipe) is :demanded(_)
}

test "everything comes home in any order, and each thing only with its proof and price" (
  seed: Seed,
  order: List<Possession>,
) {
  diary = Diary(seed)
  var recovery = Recovery {}
  for thing in order + Possession.all {
    if recovery.is_home(diary, thing) { continue }
    site = sites.of(left_at(diary, thing)) else continue

    // These are found backward from the last page.
    var evidence = List<MomentNumber>()
    for step in all_steps(diary).reversed().filter(it => it.move.possession == thing) {
      evidence.push(step.moment)
      if step.move.from == :home { break }
    }

    if site is :house(_) {
      _ = recovery.walk(diary, evidence, site)
      asked = recovery.demand(diary, thing) else panic("nothing was demanded")
      recovery.set_offer(diary, thing, asked.best_haul(diary))
    }

    for left_out in evidence {
      _ = recovery.walk(diary, evidence.filter(it => it != left_out), site)
    }

    expect not recovery.is_home(diary, thing)
    _ = recovery.walk(diary, evidence, site)
    expect recovery.is_home(diary, thing) and recovery.demand(diary, thing) is none
  }

  expect Possession.all.all(it => recovery.is_home(diary, it)) and recovery.wanted(diary) is none
}

test "he asks for things in the tabs' order, and passes over the inner container" {
  var recovery = Recovery {}
  while recovery.wanted(Diary(1)) is some(thing) { recovery.fetched.push(thing) }
  expect recovery.fetched == [:pipe, :fiddle, :nightcap, :bathtub]
}
