import ./samples { at }

test "a circle can be placed, moved and lifted" {
  var sketch = Sketch {}
  sketch.place(:bishop, at(3, 3))
  sketch.place(:bishop, at(5, 5))
  expect sketch.circles() == [Circle { center: at(5, 5), width: 6 }]
  sketch.place(:bishop, none)
  sketch.place(:jester, none)
  expect sketch.circles().is_empty()
}

test "a draft holds three decrees, and choosing one again strikes it out" {
  var sketch = Sketch {}
  for decree in [at(1, 1), at(2, 2), at(3, 3)] { expect sketch.toggle_decree(decree) }
  expect not sketch.toggle_decree(at(4, 4))
  expect sketch.toggle_decree(at(2, 2))
  expect sketch.draft == [at(1, 1), at(3, 3)]
}

test "only a courtier who's on the map can be expected to be pleased" {
  var sketch = Sketch { draft: [at(3, 6)] }
  sketch.place(:bishop, at(3, 3))
  sketch.place(:general, at(3, 9))
  expect Courtier.all.filter(courtier => sketch.expects_to_please(courtier)) == [Courtier.bishop]
}

test "a trial fits when it has as many circles around it as its height" {
  circles = [circle_for(:bishop, at(3, 3))]
  expect [0, 1, 2].map(height => fit(Trial { decree: at(6, 3), height }, circles))
    == [Fit.too_many, Fit.exact, Fit.too_few]
}
