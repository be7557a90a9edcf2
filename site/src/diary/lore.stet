// What the giant knows and where his possessions are, and the turns of events that change those.
import ./cast { Craft, Neighbor, Place, Possession }

pub type Whereabouts = home | held_by(Neighbor) | lost(Place) | inside(Possession)

// One step of a possession's trail.
pub data Move { possession: Possession, from: Whereabouts, to: Whereabouts }

// A thing is always smaller than what it fits in, so no thing can end up inside itself.
pub fn fits(possession: Possession, whereabouts: Whereabouts) -> Bool {
  if whereabouts is :inside(container) { possession.bulk <= container.room } else { true }
}

pub type Turn =
  | meet(Neighbor)
  | discover(Place)
  | learn(craft: Craft, teacher: Neighbor)
  | move(Move)

pub type Lore {
  pub readonly neighbors: List<Neighbor>,
  pub readonly places: List<Place>,
  pub readonly crafts: List<Craft>,
  possessions: [Whereabouts; 8],
}
  // He always has somebody to trade with, and somewhere to go.
  claim not @neighbors.is_empty() and not @places.is_empty()
  // He knows nothing twice.
  claim @neighbors.size == Neighbor.all.count(it => @neighbors.has(it))
  claim @places.size == Place.all.count(it => @places.has(it))
  claim @crafts.size == Craft.all.count(it => @crafts.has(it))
  claim every it: Possession { fits(it, @possessions[Int(it)]) }

// On the first morning he has all his things, one friend and one place to walk to.
pub fn Lore.new(friend: Neighbor, haunt: Place) -> Lore {
  Lore { neighbors: [friend], places: [haunt], crafts: [], possessions: [Whereabouts.home; 8] }
}

pub fn Lore.whereabouts(self, possession: Possession) -> Whereabouts {
  @possessions[Int(possession)]
}

pub fn Lore.has_at_hand(self, possession: Possession) -> Bool { @whereabouts(possession) == :home }

// Where to go for a possession, which is wherever the outermost thing round it is.
pub fn Lore.resting_place(self, possession: Possession) -> Whereabouts {
  claim result is not :inside(_)
  claim terminates
  decreases 3 - possession.bulk

  match @whereabouts(possession) {
    :inside(container) => @resting_place(container)
    else => @whereabouts(possession)
  }
}

pub fn Lore.allows(self, turn: Turn) -> Bool {
  match turn {
    :meet(neighbor) => not @neighbors.has(neighbor)
    :discover(place) => not @places.has(place)
    :learn(craft, teacher) => not @crafts.has(craft) and @neighbors.has(teacher)
    :move(move) => @allows_move(move)
  }
}

fn Lore.allows_move(self, move: Move) -> Bool {
  if @whereabouts(move.possession) != move.from or move.to == move.from { return false }

  // What's tucked away is forgotten, and only travels along with the thing that it's in.
  if move.from is :inside(_) { return false }

  match move.to {
    :home => true
    :held_by(neighbor) => @neighbors.has(neighbor)
    :lost(place) => @places.has(place) and move.from is not :lost(_)
    :inside(container) =>
      move.from == :home and @has_at_hand(container) and move.possession.bulk <= container.room
  }
}

pub fn Lore.after(self, turn: Turn) -> Lore {
  require @allows(turn)

  // A possession stays where it is, unless this very turn moves it.
  claim every possession: Possession {
    result.whereabouts(possession) == match turn {
      :move(move) if move.possession == possession => move.to
      else => @whereabouts(possession)
    }
  }

  // He comes to know just what the turn brings, and forgets nothing.
  claim every it: Neighbor {
    result.neighbors.has(it) == (@neighbors.has(it) or turn == :meet(it))
  }

  claim every it: Place {
    result.places.has(it) == (@places.has(it) or turn == :discover(it))
  }

  claim every it: Craft {
    result.crafts.has(it) == (@crafts.has(it) or (turn is :learn(craft, _) and craft == it))
  }

  var lore = self
  match turn {
    :meet(neighbor) => lore.neighbors.push(neighbor)
    :discover(place) => lore.places.push(place)
    :learn(craft, _) => lore.crafts.push(craft)
    :move(move) => lore.possessions[Int(move.possession)] = move.to
  }

  lore
}
