// The spots on the map where a thing can be.
import ../diary/cast { Neighbor, Place }
import ../diary/lore { Lore, Whereabouts }

pub type Site = home | house(Neighbor) | wild(Place)

pub const all: List<Site> = [Site.home]
  + Neighbor.all.map(neighbor => Site.house(neighbor))
  + Place.all.map(place => Site.wild(place))

// A thing that's inside another has no site of its own.
pub fn of(whereabouts: Whereabouts) -> Site? {
  match whereabouts {
    :home => Site.home
    :held_by(neighbor) => Site.house(neighbor)
    :lost(place) => Site.wild(place)
    :inside(_) => none
  }
}

pub fn Site.label(self) -> Text {
  match self {
    :home => "Home"
    :house(neighbor) => neighbor.home
    :wild(place) => place.title.strip_prefix("the ") else place.title
  }
}

pub fn Site.is_known(self, lore: Lore) -> Bool {
  match self {
    :home => true
    :house(neighbor) => lore.neighbors.has(neighbor)
    :wild(place) => lore.places.has(place)
  }
}
