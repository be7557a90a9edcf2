// The spots on the map where a thing can be.
import ../diary/cast { Neighbor, Place }
import ../diary/lore { Lore, Whereabouts }

pub type Site = home | house(Neighbor) | wild(Place)

pub const all: List<Site> = [Site.home]
  + Neighbor.all.map(neighbor => Site.house(neighbor))
  + Place.all.map(place => Site.wild(place))

// Where a thing is, if it's in plain sight at this site.
pub spec fn Site.whereabouts(self) -> Whereabouts {
  match self {
    :home => :home
    :house(neighbor) => :held_by(neighbor)
    :wild(place) => :lost(place)
  }
}

// A thing that's inside another has no site of its own.
pub fn of(whereabouts: Whereabouts) -> Site? {
  claim every site: Site { (result == site) == (whereabouts == site.whereabouts()) }

  match whereabouts {
    :home => Site.home
    :held_by(neighbor) => Site.house(neighbor)
    :lost(place) => Site.wild(place)
    :inside(_) => none
  }
}

pub fn Site.label(self) -> Text {
  match self {
    :home => "Home"
    :house(neighbor) => neighbor.home
    :wild(place) => place.title.strip_prefix("the ") else place.title
  }
}

pub fn Site.is_known(self, lore: Lore) -> Bool {
  match self {
    :home => true
    :house(neighbor) => lore.neighbors.has(neighbor)
    :wild(place) => lore.places.has(place)
  }
}
