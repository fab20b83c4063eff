import ../rules/chart { all_points }
import ../rules/samples { at }

fn beside(point: Point, right: F64, down: F64) -> Spot {
  Spot { x: x_of(point) + right, y: y_of(point) + down }
}

// This tries every piece that can be drawn, since neither a face nor a numeral changes the shape.
test "no piece takes the center of another point" {
  (emblem, is_aside) = (each(Emblem.token(:jester), Emblem.shield(0)), each(false, true))
  for owner in all_points {
    pieces = [Piece { emblem, point: owner, is_aside }]
    expect all_points.all(point => point_meant(pieces, beside(point, 0.0, 0.0)) == point)
  }
}

test "a piece means its point up to its edge, and no farther" {
  // Each pair of offsets from the point is just inside the piece's edge, and just outside it.
  (emblem, is_aside, inside, outside, neighbor) = each(
    (Emblem.token(:jester), false, (25.9, 0.0), (26.1, 0.0), at(6, 5)),
    (Emblem.token(:jester), true, (-33.5, -18.0), (-33.7, -18.0), at(4, 5)),
    (Emblem.token(:jester), true, (-29.0, -29.0), (-29.1, -29.1), at(4, 6)),
    (Emblem.shield(0), true, (34.9, -22.0), (35.1, -22.0), at(6, 5)),
    (Emblem.shield(0), true, (19.0, -34.1), (19.0, -34.3), at(5, 6)),
    (Emblem.shield(0), true, (34.5, -33.7), (34.6, -33.8), at(6, 6)),
    (Emblem.shield(0), true, (30.9, -7.9), (31.1, -7.7), at(6, 5)),
  )

  pieces = [Piece { emblem, point: at(5, 5), is_aside }]
  expect point_meant(pieces, beside(at(5, 5), inside.0, inside.1)) == at(5, 5)
  expect point_meant(pieces, beside(at(5, 5), outside.0, outside.1)) == neighbor
}

test "where pieces overlap, the one on top counts" {
  trials = [Trial { decree: at(6, 5), height: 1 }]
  shared = beside(at(5, 5), 20.0, -15.0)
  var sketch = Sketch {}
  sketch.place(:jester, at(5, 5))
  sketch.place(:duchess, at(6, 5))
  expect point_meant(lay_out(sketch, trials), shared) == at(6, 5)

  // A token that's lifted and put back comes to the top, and a shield is above every token.
  var reordered = copy sketch
  reordered.place(:jester, none)
  reordered.place(:jester, at(5, 5))
  expect point_meant(lay_out(reordered, trials), beside(at(5, 5), 25.5, -4.5)) == at(5, 5)
  _ = sketch.toggle_decree(at(5, 5))
  expect point_meant(lay_out(sketch, trials), beside(at(5, 5), 30.0, -20.0)) == at(5, 5)
}
