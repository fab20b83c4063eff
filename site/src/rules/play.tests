import ./samples { at }

test "nothing can be changed once the draft is proclaimed" {
  var play = Play(Reign(:barony, 1), Sketch {})
  play.place(:jester, at(4, 6))
  for tax in 0..3 {
    expect not play.proclaim()
    expect play.toggle_decree(at(tax, 0))
  }

  expect play.proclaim()
  finished = copy play
  play.place(:jester, none)
  expect not play.toggle_decree(at(0, 0)) and not play.proclaim()
  expect play.float(at(5, 5)) == :too_late and play == finished
}

test "only those at court can be put on the map" {
  var play = Play(Reign(:duchy, 1), Sketch {})
  for courtier in Courtier.all { play.place(courtier, at(5, 5)) }
  expect play.sketch.ideals.keys() == [Courtier.jester, :duchess, :bishop, :treasurer]
}
