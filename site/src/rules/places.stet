// A set of the dots that are off the rim, where a circle's center may be. It has a bit for each,
// since the Vizier compares millions of these in one audience.
import ./chart { Point, all_points, every_point_is_listed, last_step }

const inland_side = last_step - 1
const word_size = 32

pub type Places { a: u32 = 0, b: u32 = 0, c: u32 = 0, d: u32 = 0 }

pub fn Places.new() -> Places {
  claim every point: Point { not result.has(point) }

  Places {}
}

// Those of the points that are off the rim.
pub fn Places.of(points: [Point]) -> Places {
  claim every point: Point {
    result.has(point) == (point.is_inland() and points.has(point))
  }

  var places = Places()
  for point in points { places.add(point) }
  places
}

fn position_of(point: Point) -> Int { (point.festivals - 1) * inland_side + point.tax - 1 }

pub fn Places.has(self, point: Point) -> Bool {
  if not point.is_inland() { return false }
  position = position_of(point)
  word = match position / word_size {
    0 => @a
    1 => @b
    2 => @c
    else => @d
  }

  ((word >> (position % word_size)) & 1) == 1
}

pub fn Places.add(edit self, added: Point) {
  claim every point: Point {
    @has(point) == ((old self).has(point) or (point == added and added.is_inland()))
  }

  if not added.is_inland() { return }
  position = position_of(added)
  bit = u32(1) << (position % word_size)
  match position / word_size {
    0 => @a |= bit
    1 => @b |= bit
    2 => @c |= bit
    else => @d |= bit
  }
}

pub fn Places.shared_with(self, other: Places) -> Places {
  claim every point: Point { result.has(point) == (@has(point) and other.has(point)) }

  Places { a: @a & other.a, b: @b & other.b, c: @c & other.c, d: @d & other.d }
}

pub fn Places.without(self, other: Places) -> Places {
  claim every point: Point { result.has(point) == (@has(point) and not other.has(point)) }

  Places { a: @a & ~other.a, b: @b & ~other.b, c: @c & ~other.c, d: @d & ~other.d }
}

pub fn Places.meets(self, other: Places) -> Bool {
  claim every point: Point {
    if @has(point) and other.has(point) { result }
  }

  ((@a & other.a) | (@b & other.b) | (@c & other.c) | (@d & other.d)) != 0
}

pub fn Places.lies_in(self, other: Places) -> Bool {
  claim every point: Point {
    if @has(point) and not other.has(point) { not result }
  }

  ((@a & ~other.a) | (@b & ~other.b) | (@c & ~other.c) | (@d & ~other.d)) == 0
}

pub fn Places.first(self) -> Point? {
  claim if result is some(point) {
    @has(point)
  } else {
    every point: Point { not @has(point) }
  }

  proof every_point_is_listed()
  all_points.first_where(point => @has(point))
}

test "it behaves as a plain list of dots does" (some_points: List<Point>, others: List<Point>) {
  (left, right) = (Places.of(some_points), Places.of(others))
  listed = all_points.filter(point => point.is_inland() and some_points.has(point))
  expect all_points.filter(point => left.has(point)) == listed
  expect left.first() == listed.first()
  expect left.meets(right) == listed.any(point => others.has(point))
  expect left.lies_in(right) == listed.all(point => others.has(point))
  expect left.shared_with(right) == Places.of(listed.filter(point => others.has(point)))
  expect left.without(right) == Places.of(listed.filter(point => not others.has(point)))
}
