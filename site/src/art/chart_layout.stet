// Where the pieces, which are the portraits and shields, stand on the chart. The drawing and the
// pointer both go by this, so that a piece is picked where it's seen.
import ../rules/chart { Point }
import ../rules/realm { Courtier }
import ../rules/reign { Trial }
import ../rules/sketch { Sketch }
import ./marks { is_on_shield, is_on_token }
import ./parchment { Spot, x_of, y_of }

// A shield has its decree's position in the draft.
pub type Emblem = token(Courtier) | shield(position: Int)

// A piece that would hide something else on its point shrinks and steps aside. Part of it is then
// nearer to other points than to its own.
pub data Piece { emblem: Emblem, point: Point, is_aside: Bool }

// A token steps aside for a trial, and a shield for a trial or a token. The last piece is on top.
pub fn lay_out(sketch: Sketch, trials: [Trial]) -> List<Piece> {
  tried = trials.map(trial => trial.decree)
  var pieces = List<Piece>()
  for courtier, point in sketch.ideals {
    pieces.push(Piece { emblem: :token(courtier), point, is_aside: tried.has(point) })
  }

  for position, point in sketch.draft {
    is_aside = tried.has(point) or sketch.token_at(point) is not none
    pieces.push(Piece { emblem: :shield(position), point, is_aside })
  }

  pieces
}

// Where the piece's origin is drawn, and at what scale.
pub fn Piece.placement(self) -> (Spot, F64) {
  (x, y) = (x_of(@point), y_of(@point))
  if not @is_aside { return (Spot { x, y }, 1.0) }
  match @emblem {
    :token(_) => (Spot { x: x - 18.0, y: y - 18.0 }, 0.6)
    :shield(_) => (Spot { x: x + 19.0, y: y - 19.0 }, 0.8)
  }
}

fn Piece.covers(self, spot: Spot) -> Bool {
  (origin, scale) = @placement()
  (x, y) = ((spot.x - origin.x) / scale, (spot.y - origin.y) / scale)
  match @emblem {
    :token(_) => is_on_token(x, y)
    :shield(_) => is_on_shield(x, y)
  }
}

// A spot means the point of the top piece that's drawn there, or else the nearest one.
pub fn point_meant(pieces: [Piece], spot: Spot) -> Point? {
  pieces.last_where(piece => piece.covers(spot))?.point else spot.nearest_point()
}
