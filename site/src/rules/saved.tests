import ./chart
import ./realm { Courtier }
import ./samples { at }

test "a reign comes back as it was left" (realm: Realm, trials: List<Point>, draft: List<Point>) {
  var play = Play(Reign(realm, 7), Sketch {})
  for decree in trials + trials[..trials.size / 2] { _ = play.float(decree) }
  for decree in draft { _ = play.toggle_decree(decree) }
  play.place(:bishop, trials.first())
  _ = play.proclaim()

  expect json.decode<Saved>(json.encode(Saved.of(play))).restore() == play
}

test "a save that was edited by hand can't break the rules" {
  var saved = Saved { trials: chart.all_points, is_proclaimed: true }
  saved.sketch.place(:general, at(3, 3))
  expect saved.restore_reign().trials.size == 36 and not saved.restore_reign().is_over()
  expect saved.restore_sketch() == Sketch {}
}

test "audiences come back, and so does the report until the proclamation" {
  var play = Play(Reign(:barony, 1), Sketch {})
  for decree in [at(4, 6), at(9, 10), at(0, 0)] {
    _ = play.float(decree)
    _ = play.toggle_decree(decree)
    expect play.consult() == :reported
    expect json.decode<Saved>(json.encode(Saved.of(play))).restore() == play
  }

  proclaimed_by_hand = Saved { ..Saved.of(play), is_proclaimed: true }.restore()
  expect proclaimed_by_hand.counsel == Counsel { audiences: 3 }
}

test "a count of audiences that was edited up to its limit stays there" {
  var play = Saved { trials: [at(1, 1)], counsel: Counsel { audiences: u32.max_value() } }.restore()
  expect play.consult() == :reported and play.counsel.audiences == u32.max_value()
}

// The proofs compare maps without their order, which decides whose portrait is on top.
test "the portraits come back stacked as they were" (moves: List<(Courtier, Point?)>) {
  var play = Play(Reign(:empire, 7), Sketch {})
  for (courtier, ideal) in moves { play.place(courtier, ideal) }
  restored = json.decode<Saved>(json.encode(Saved.of(play))).restore()
  expect restored.sketch.ideals.keys() == play.sketch.ideals.keys()
}
