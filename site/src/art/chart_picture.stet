// Everything that's drawn on the chart.
import browser

import ../rules/chart { Point, all_points }
import ../rules/court { numerals }
import ../rules/realm { Courtier }
import ../rules/reign { Trial }
import ../rules/rings { has_ring }
import ../rules/sketch { Sketch, circle_for, fit }
import ./chart_layout { Piece, lay_out }
import ./marks {
  crimson, draw_coin, draw_doubt, draw_shield, draw_sights, draw_slices, draw_star, draw_token,
}
import ./parchment { clip_to_field, draw_parchment, side, step, x_of, y_of }
import ./pen { Frame, Pen, begin_picture, disc, ink, placed, ring, write_number }
import ./portraits { Mood, color_of }

// A dot's slices are small, unless they have to show past the sides of the Vizier's mark.
const slice_radius = 5.5
const wide_slice_radius = 18.5

// Its ring goes round the slices, or else round a coin or the Vizier's mark, which would hide it.
// Even the wide one is less than half a step.
const ring_radius = 12.0
const wide_ring_radius = 24.0

pub data ChartScene {
  moods: List<Mood>,  // There's one for each seat at court.
  trials: List<Trial>,
  latest: Point?,
  sketch: Sketch,  // This is the player's map until the verdict, and then the true one.
  guesses: Map<Courtier, Point>,  // These are drawn dashed.
  placing: Courtier?,  // This courtier's circle is about to be put down.
  doubts: List<Point>,  // These have the Vizier's mark, and none of them has been tried.
  remedy: List<Point>,
  aim: Point?,
}

fn ChartScene.has_trial_at(self, point: Point) -> Bool {
  @trials.any(trial => trial.decree == point)
}

pub fn draw_chart(pen: Pen, frame: Frame, scene: ChartScene) {
  begin_picture(pen, frame, frame.width / side)
  draw_parchment(pen, scene.aim)
  draw_circles(pen, scene)
  for point in all_points { at_point(pen, point, () => draw_dot(pen, scene, point)) }
  if scene.latest is some(point) { ring(pen, x_of(point), y_of(point), 24.0, ink, 1.5) }
  for trial in scene.trials {
    at_point(pen, trial.decree, () => draw_trial(pen, scene, trial))
  }

  for piece in lay_out(scene.sketch, scene.trials) { draw_piece(pen, scene, piece) }
  for point in scene.doubts { at_point(pen, point, () => mark_doubt(pen, scene, point)) }

  for decree in scene.remedy { at_point(pen, decree, () => draw_remedy(pen, scene, decree)) }
  if scene.aim is some(point) { at_point(pen, point, () => draw_sights(pen)) }
}

fn at_point(pen: Pen, point: Point, draw: fn()) { placed(pen, x_of(point), y_of(point), draw) }

fn draw_circles(pen: Pen, scene: ChartScene) {
  pen.save()
  clip_to_field(pen)
  for courtier, ideal in scene.sketch.ideals {
    disc(pen, x_of(ideal), y_of(ideal), radius_of(courtier), "{color_of(courtier)}26")
    ring(pen, x_of(ideal), y_of(ideal), radius_of(courtier), color_of(courtier), 3.0)
  }

  pen.set_line_dash([7, 9])
  for courtier, ideal in scene.guesses {
    ring(pen, x_of(ideal), y_of(ideal), radius_of(courtier), color_of(courtier), 2.5)
  }

  pen.restore()
}

fn radius_of(courtier: Courtier) -> F64 { F64(courtier.width) * step / 2.0 }

// While a circle is being placed, a point with no ring is ruled out as its center.
fn draw_dot(pen: Pen, scene: ChartScene, point: Point) {
  disc(pen, 0.0, 0.0, 2.5, "#a8936a")
  is_in_doubt = scene.doubts.has(point)
  slices = scene.sketch.courtiers_at(point)
  draw_slices(pen, slices, if is_in_doubt { wide_slice_radius } else { slice_radius })
  courtier = scene.placing else return
  if has_ring(circle_for(courtier, point), scene.trials, scene.moods.size) {
    radius = if is_in_doubt or scene.has_trial_at(point) { wide_ring_radius } else { ring_radius }
    ring(pen, 0.0, 0.0, radius, color_of(courtier), 2.5)
  }
}

fn draw_trial(pen: Pen, scene: ChartScene, trial: Trial) {
  claim before write_number(_, number, _, _, _, _) { number == trial.height }
  claim write_number.calls.size == 1

  draw_slices(pen, scene.sketch.courtiers_at(trial.decree), 20.0)
  draw_coin(pen, trial.height, fit(trial, scene.sketch.circles()))
}

// A token or a shield stays put, since moving it would change what a press means. So it's the
// Vizier's mark that steps aside, though not out of its own dot's square.
fn mark_doubt(pen: Pen, scene: ChartScene, point: Point) {
  if scene.sketch.token_at(point) is none and not scene.sketch.draft.has(point) {
    draw_doubt(pen)
  } else {
    placed(pen, 14.5, 14.5, scale: 0.72, () => draw_doubt(pen))
  }
}

// On a trial, the star is larger and the coin lies on it.
fn draw_remedy(pen: Pen, scene: ChartScene, decree: Point) {
  claim before write_number(_, number, _, _, _, _) {
    any trial in scene.trials { trial.decree == decree and number == trial.height }
  }

  trial = scene.trials.first_where(it => it.decree == decree) else return draw_star(pen)
  placed(pen, 0.0, 0.0, scale: 1.4, () => draw_star(pen))
  draw_coin(pen, trial.height, fit(trial, scene.sketch.circles()))
}

// A piece that has stepped aside leaves a ring round its point.
fn draw_piece(pen: Pen, scene: ChartScene, piece: Piece) {
  (x, y) = (x_of(piece.point), y_of(piece.point))
  (origin, scale) = piece.placement()
  match piece.emblem {
    :token(courtier) => {
      mood = scene.moods[courtier.seat()]
      if piece.is_aside { ring(pen, x, y, 23.0, color_of(courtier), 6.0) }
      placed(pen, origin.x, origin.y, scale: scale, () => draw_token(pen, courtier, mood))
    }
    :shield(position) => {
      if piece.is_aside { ring(pen, x, y, 23.0, crimson, 4.0) }
      placed(pen, origin.x, origin.y, scale: scale, () => draw_shield(pen, numerals[position]))
    }
  }
}
