import ./chart
import ./samples { at }

test "a reign comes back as it was left" (realm: Realm, trials: List<Point>, draft: List<Point>) {
  var reign = Reign(realm, 7), sketch = Sketch {}
  for decree in trials + trials[..trials.size / 2] { _ = reign.float(decree) }
  for decree in draft { _ = sketch.toggle_decree(decree) }
  sketch.place(:bishop, trials.first())
  reign.proclaim(sketch.draft)

  saved = json.decode<Saved>(json.encode(Saved.of(reign, sketch)))
  expect saved.restore_reign() == reign and saved.restore_sketch() == sketch
}

test "a save that was edited by hand can't break the rules" {
  var saved = Saved { trials: chart.all_points, is_proclaimed: true }
  saved.sketch.place(:general, at(3, 3))
  expect saved.restore_reign().trials.size == 36 and not saved.restore_reign().is_over()
  expect saved.restore_sketch() == Sketch {}
}
