// The giant's country, with the bookmarked part of a trail drawn across it.
import ../diary/cast { Possession }
import ../diary/lore { Move }
import ../following
import ../giant
import ../hunt/sites { Site }
import ../progress
import ../prose/dates
import ../reading
import ./drawings { Doodle, PossessionDoodle }
import ./landmarks { Landscape, map_height, map_width, position }
import ./portrait { Figure }

pub view Country() {
  live moves = following.links.filter_map(link => {
    if link is :found(step) { step.move } else { none }
  })

  <section class="country" aria-label="Map">
    <div class="map ink-{following.thing.name}">
      <svg class="land" viewBox="0 0 {map_width} {map_height}" aria-hidden="true">
        <Landscape/>
        for i, move in @moves key i {
          if route(move) is some(path) { <path class="route" d={path}/> }
        }
      </svg>
      for site in sites.all key site.label() { <Landmark site={site}/> }
      <Pin site={giant.standing_at}><Figure/></Pin>
      if @moves.last() is some(move) {
        // Things are only ever tucked away at home.
        site = sites.of(move.to) else Site.home
        <Pin site={site}>
          <span class="token" role="img" aria-label="Last bookmarked at: {site.label()}">
            <PossessionDoodle possession={following.thing}/>
          </span>
        </Pin>
      }
    </div>
    <AtHand/>
  </section>
}

// A route bows to one side, so that the way back doesn't hide the way there.
fn route(move: Move) -> Text? {
  (from, to) = (position(try sites.of(move.from)), position(try sites.of(move.to)))
  bend_x = (from.x + to.x) / 2.0 + (to.y - from.y) / 4.0
  bend_y = (from.y + to.y) / 2.0 - (to.x - from.x) / 4.0
  "M{from.x} {from.y} Q{bend_x} {bend_y} {to.x} {to.y}"
}

view Pin(site: Site, children: view()) {
  point = position(site)

  <div
    class="pin"
    style.left="{100.0 * point.x / map_width}%"
    style.top="{100.0 * point.y / map_height}%"
  >
    children()
  </div>
}

view Landmark(site: Site) {
  <Pin site={site}>
    <button
      class="plain landmark"
      class.unknown={not site.is_known(reading.lore)}
      on.click={giant.send_to(site)}
    >
      <Doodle sketch={landmarks.sketch(site)}/>
      {site.label()}
    </button>
  </Pin>
}

view AtHand() {
  live things = Possession.all.filter(possession => reading.lore.has_at_hand(possession))

  <p class="at-hand">
    <span>"At hand {dates.at_end_of(reading.open_span)}"</span>
    if @things.is_empty() { "nothing" }
    for thing in @things {
      <span role="img" aria-label={thing.name} data-tip={thing.name}>
        <PossessionDoodle possession={thing}/>
      </span>
    }
  </p>
}
