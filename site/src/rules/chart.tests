import ./samples { at, dots }

test "a circle's edge is inside it, and the next step is not" {
  circle = Circle { center: at(6, 6), width: 10 }
  expect [at(11, 6), at(1, 6), at(6, 11), at(6, 1), at(9, 10), at(2, 3)].all(
    p => circle.contains(p)
  )
  expect not circle.contains_any([at(12, 6), at(11, 7), at(10, 10), at(0, 6)])
}

test "circles hold as many points as Gauss counted" {
  sizes = [4, 5, 6, 7, 8, 9].map(width => {
    circle = Circle { center: at(6, 6), width: Width.of(width) else panic("too wide") }
    all_points.count(point => circle.contains(point))
  })

  expect sizes == [13, 21, 29, 37, 49, 69]
}

test "the height counts every circle, even two that are the same" {
  left = Circle { center: at(2, 2), width: 4 }
  right = Circle { center: at(6, 2), width: 4 }
  expect [at(4, 2), at(3, 2), at(5, 2), at(4, 3)].map(p => height_at([left, left, right], p))
    == [3, 2, 1, 0]
  expect height_at([], at(0, 0)) == 0
}

test "pleasing one courtier twice doesn't make up for missing another" {
  circles = [Circle { center: at(2, 2), width: 4 }, Circle { center: at(9, 9), width: 4 }]
  expect not covers([at(2, 2), at(2, 3), at(9, 6)], circles)
  expect covers([at(2, 2), at(2, 3), at(9, 7)], circles)
}

test "neighbors are at most a step apart in both tax and days" {
  expect dots([(55, 10), (50, 9), (55, 9)]).all(dot => at(10, 10).is_neighbor_of(dot))
  expect not dots([(60, 10), (50, 8), (55, 8)]).any(dot => at(10, 10).is_neighbor_of(dot))
  expect all_points.count(dot => dot.is_neighbor_of(at(10, 10))) == 9
}

expect Set.of(all_points).size == 169
expect at(7, 1).describe() == "35% tax, 1 festival day"
expect at(12, 0).moved(1, -1) == at(12, 0) and at(3, 4).moved(-1, 1) == at(2, 5)
