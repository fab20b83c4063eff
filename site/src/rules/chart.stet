// The chart of taxes and festivals, and the circles on it. Everything is a whole number, so a
// decree that's on a circle's edge is exactly on it.

import json { Json }

pub const last_step = 12
const row_size = last_step + 1
const percent_per_step = 5

pub type Step = Int where 0 <= it <= last_step

// A point on the chart is a decree, or a courtier's ideal.
pub data Point { tax: Step, festivals: Step }
Point is Json

// A circle's width is its diameter in steps, which allows for a radius such as two and a half.
pub type Width = Int where 1 <= it <= last_step
pub data Circle { center: Point, width: Width }

pub const middle = Point { tax: 6, festivals: 6 }
pub const all_points: List<Point> = list_points()

fn list_points() -> List<Point> {
  var points = List<Point>()
  for festivals in 0..=last_step {
    for tax in 0..=last_step { points.push(Point { tax, festivals }) }
  }

  points
}

pub proof fn is_listed(point: Point) {
  claim all_points.has(point)

  // The points are listed a row at a time.
  prove every i in 0..row_size * row_size {
    all_points[i].tax == i % row_size and all_points[i].festivals == i / row_size
  }

  prove all_points[point.festivals * row_size + point.tax] == point
}

// So whatever holds for `all_points` holds all over the chart.
pub proof fn every_point_is_listed() {
  claim every point: Point { all_points.has(point) } by { is_listed(point) }
}

// Each point has one position in the list, so none is there twice.
pub proof fn is_listed_once() {
  claim every i, point in all_points { i == point.festivals * row_size + point.tax }
}

pub fn Point.tax_percent(self) -> Int { @tax * percent_per_step }

pub fn Point.describe(self) -> Text {
  "{@tax_percent()}% tax, {@festivals.with_noun("festival day", "festival days")}"
}

pub fn Point.describe_briefly(self) -> Text {
  "{@tax_percent()}% tax, {@festivals.with_noun("day", "days")}"
}

// Whether the point is off the chart's rim.
pub fn Point.is_inland(self) -> Bool { 0 < @tax < last_step and 0 < @festivals < last_step }

// Diagonals count, and so does the point itself.
pub fn Point.is_neighbor_of(self, other: Point) -> Bool {
  -1 <= @tax - other.tax <= 1 and -1 <= @festivals - other.festivals <= 1
}

// A move that would leave the chart stops at its edge.
pub fn Point.moved(self, right: i8, up: i8) -> Point {
  Point {
    tax: (@tax + right).clamp(0, last_step),
    festivals: (@festivals + up).clamp(0, last_step),
  }
}

pub fn Circle.contains(self, point: Point) -> Bool {
  claim result == is_within(self, point)

  across = point.tax - @center.tax
  up = point.festivals - @center.festivals
  4 * (across * across + up * up) <= @width * @width
}

// The rule as the brief gives it: a point is outside only if it's strictly farther from the center
// than the radius is. The lengths are in half steps, in which the radius is the width.
pub spec fn is_within(circle: Circle, point: Point) -> Bool {
  across = 2 * point.tax - 2 * circle.center.tax
  up = 2 * point.festivals - 2 * circle.center.festivals
  not (across * across + up * up > circle.width * circle.width)
}

// How many notches the throne stands at, for this decree.
pub fn height_at(circles: [Circle], decree: Point) -> Int {
  claim result == circles.count(circle => is_within(circle, decree))
  claim 0 <= result <= circles.size

  circles.count(circle => circle.contains(decree))
}

pub fn Circle.contains_any(self, decrees: [Point]) -> Bool {
  claim result == (any decree in decrees { is_within(self, decree) })

  decrees.any(decree => @contains(decree))
}

// Whether the decrees together please everyone at least once.
pub fn covers(decrees: [Point], circles: [Circle]) -> Bool {
  claim result == (every circle in circles {
    any decree in decrees { is_within(circle, decree) }
  })

  circles.all(circle => circle.contains_any(decrees))
}
