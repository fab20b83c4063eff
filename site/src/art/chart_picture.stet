// Everything that's drawn on the chart.
import browser

import ../rules/chart { Point, all_points }
import ../rules/reign { Trial }
import ./parchment { draw_parchment, ink, side, x_of, y_of }
import ./pen { Frame, Pen, begin_picture, disc, placed, ring, stroke, write_number }

pub data ChartScene { trials: List<Trial>, latest: Point?, aim: Point? }

pub fn draw_chart(pen: Pen, frame: Frame, scene: ChartScene) {
  begin_picture(pen, frame, frame.width / side)
  draw_parchment(pen, scene.aim)
  for point in all_points { disc(pen, x_of(point), y_of(point), 2.5, "#a8936a") }
  for trial in scene.trials { at_point(pen, trial.decree, () => draw_coin(pen, trial)) }
  if scene.latest is some(point) { ring(pen, x_of(point), y_of(point), 24.0, ink, 1.5) }
  if scene.aim is some(point) { at_point(pen, point, () => draw_sights(pen)) }
}

fn at_point(pen: Pen, point: Point, draw: fn()) { placed(pen, x_of(point), y_of(point), draw) }

fn draw_coin(pen: Pen, trial: Trial) {
  if trial.height == 0 {
    disc(pen, 0.0, 0.0, 14.0, "#b4d2d6")
    write_number(pen, 0, 0.0, 0.0, 18.0, "#22505a")
  } else {
    disc(pen, 0.0, 0.0, 16.0, "#f6c445")
    ring(pen, 0.0, 0.0, 16.0, "#8f6410", 1.5)
    write_number(pen, trial.height, 0.0, 0.0, 22.0, ink)
  }
}

fn draw_sights(pen: Pen) {
  stroke(pen, "M-24 -13 v-11 h11 M13 -24 h11 v11 M24 13 v11 h-11 M-13 24 h-11 v-11", "#9c2230", 3.0)
}
