// A smooth journey from one camera to another. To go far, it zooms out until both ends are near,
// and then zooms in again.
import ../diary/calendar { Level }
import ./camera { Camera, zoom_to_read }

// A flight will slide this many lines without zooming out.
const near = 14.0

data Leg { from: Camera, to: Camera }

pub type Flight { legs: List<Leg> }

pub fn Flight.new(from: Camera, to: Camera) -> Flight {
  direct = min(from.zoom, to.zoom)
  var peak = from.zoomed_to(direct, 0.0)
  while peak.y_of(to.spot_at(0.0)).abs() > near and peak.zoom > zoom_to_read(Level.century) {
    peak = from.zoomed_to(peak.zoom / 2.0, 0.0)
  }

  legs: List<Leg> = if peak.zoom >= direct {
    [Leg { from, to }]
  } else {
    // At the peak, both ends should be below the top of the window.
    overview = peak.scrolled_by(min(peak.y_of(to.spot_at(0.0)), 0.0) - 1.0)
    [Leg { from, to: overview }, Leg { from: overview, to }]
  }

  Flight { legs }
}

// Returns none once the flight is over.
pub fn Flight.camera_after(self, seconds: F64) -> Camera? {
  var left = seconds
  for leg in @legs {
    if left < leg.seconds() { return leg.camera_at(ease(left / leg.seconds())) }
    left -= leg.seconds()
  }

  none
}

fn Leg.seconds(self) -> F64 { 0.35 + 0.3 * (@to.zoom / @from.zoom).ln().abs().sqrt() }

// What's at the top of the closer view moves in a straight line, and the rest grows around it.
fn Leg.camera_at(self, progress: F64) -> Camera {
  anchor = (if @to.zoom >= @from.zoom { @to } else { @from }).spot_at(0.5)
  (start, end) = (@from.y_of(anchor), @to.y_of(anchor))
  zoom = @from.zoom * (@to.zoom / @from.zoom).pow(progress)
  Camera.holding(anchor, start + (end - start) * progress, zoom)
}

fn ease(progress: F64) -> F64 { progress * progress * (3.0 - 2.0 * progress) }
