// A closed shape that's written once, and is then both painted and pointed at.
import ./parchment { Spot }

// This many straight segments keep a shield's curve true to a few hundredths of a unit.
const segments_per_curve = 16

// A curve leaves toward its control, and arrives from it.
pub type Side = line(to: Spot) | curve(control: Spot, to: Spot)

// The last side is joined back to the start.
pub data Outline { start: Spot, sides: List<Side> }

// The outline as it's written in SVG.
pub fn Outline.path(self) -> Text {
  var path = "M{@start.x} {@start.y}"
  for side in @sides {
    path.add(match side {
      :line(to) => " L{to.x} {to.y}"
      :curve(control, to) => " Q{control.x} {control.y} {to.x} {to.y}"
    })
  }

  path + " z"
}

// The outline as a polygon.
pub fn Outline.corners(self) -> List<Spot> {
  var corners: List<Spot> = [@start]
  for side in @sides {
    from = copy corners[corners.size - 1]
    match side {
      :line(to) => corners.push(to)
      :curve(control, to) => for segment in 1..=segments_per_curve {
        along = F64(segment) / F64(segments_per_curve)
        corners.push(between(between(from, control, along), between(control, to, along), along))
      }
    }
  }

  corners
}

// Whether the spot is inside the polygon, or within `margin` of it.
pub fn is_on_polygon(corners: [Spot], spot: Spot, margin: F64) -> Bool {
  var is_inside = false
  for i, from in corners {
    to = corners[(i + 1) % corners.size]
    if distance_to_edge(spot, from, to) <= margin { return true }

    // A ray to the right from inside crosses the edges an odd number of times.
    if (from.y > spot.y) != (to.y > spot.y) {
      crossing = between(from, to, (spot.y - from.y) / (to.y - from.y))
      if crossing.x > spot.x { is_inside = not is_inside }
    }
  }

  is_inside
}

fn distance_to_edge(spot: Spot, from: Spot, to: Spot) -> F64 {
  (across, down) = (to.x - from.x, to.y - from.y)
  along = ((spot.x - from.x) * across + (spot.y - from.y) * down) / (across * across + down * down)
  nearest = if from == to { from } else { between(from, to, along.clamp(0.0, 1.0)) }
  (spot.x - nearest.x).hypot(spot.y - nearest.y)
}

fn between(from: Spot, to: Spot, along: F64) -> Spot {
  Spot { x: from.x + (to.x - from.x) * along, y: from.y + (to.y - from.y) * along }
}
