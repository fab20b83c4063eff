import ./samples { at }

test "only a unanimous trial takes a ring away" {
  near = circle_for(:general, at(3, 3))
  far = circle_for(:general, at(9, 9))
  places = [0, 1, 2, 3].map(height => {
    [near, far]
      .filter(circle => has_ring(circle, [Trial { decree: at(5, 3), height }], 3))
      .map(c => c.center.tax)
  })

  expect places == [[9], [3, 9], [3, 9], [3]]
  expect not has_ring(circle_for(:general, at(0, 5)), [], 3)
}
