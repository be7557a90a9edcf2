const first_morning = Lore(:ogg, :wood)

fn move(possession: Possession, from: Whereabouts, to: Whereabouts) -> Turn {
  :move(Move { possession, from, to })
}

test "he can't lend to a stranger, or lose a thing where he has never been" {
  lend = move(:spoon, :home, :held_by(:witch))
  lose = move(:spoon, :home, :lost(:mere))
  expect not first_morning.allows(lend) and first_morning.after(:meet(:witch)).allows(lend)
  expect not first_morning.allows(lose) and first_morning.after(:discover(:mere)).allows(lose)
}

test "only whoever has a thing can pass it on" {
  lore = first_morning.after(move(:spoon, :home, :held_by(:ogg)))
  expect not lore.allows(move(:spoon, :home, :lost(:wood)))
  expect lore.allows(move(:spoon, :held_by(:ogg), :lost(:wood)))
}

test "he meets, discovers and learns each thing once, and needs a teacher" {
  expect not first_morning.allows(:meet(:ogg)) and not first_morning.allows(:discover(:wood))
  expect not first_morning.allows(:learn(:knitting, :witch))
  expect first_morning.allows(:learn(:knitting, :ogg))
  expect not first_morning.after(:learn(:knitting, :ogg)).allows(:learn(:knitting, :ogg))
}

test "a thing is only tucked into a larger one that's at home" {
  expect first_morning.allows(move(:kettle, :home, :inside(:boot)))
  expect not first_morning.allows(move(:trunk, :home, :inside(:boot)))
  expect not first_morning.allows(move(:boot, :home, :inside(:boot)))
  without_boot = first_morning.after(move(:boot, :home, :held_by(:ogg)))
  expect not without_boot.allows(move(:kettle, :home, :inside(:boot)))
}

test "what's tucked away travels with the thing that it's in" {
  lore = first_morning
    .after(move(:kettle, :home, :inside(:boot)))
    .after(move(:boot, :home, :inside(:trunk)))
    .after(move(:trunk, :home, :lost(:wood)))
  expect lore.resting_place(:kettle) == :lost(:wood)
  expect not lore.has_at_hand(:kettle)
  expect not lore.allows(move(:kettle, :inside(:boot), :home))
}
