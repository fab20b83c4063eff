import ./samples { at, twenty_trials }

test "nothing can be changed once the draft is proclaimed" {
  var play = Play(Reign(:barony, 1), Sketch {})
  play.place(:jester, at(4, 6))
  for tax in 0..3 {
    expect not play.proclaim()
    expect play.toggle_decree(at(tax, 0))
  }

  expect play.proclaim()
  finished = copy play
  play.place(:jester, none)
  expect not play.toggle_decree(at(0, 0)) and not play.proclaim()
  expect play.float(at(5, 5)) == :too_late and play == finished
}

test "only those at court can be put on the map" {
  var play = Play(Reign(:duchy, 1), Sketch {})
  for courtier in Courtier.all { play.place(courtier, at(5, 5)) }
  expect play.sketch.ideals.keys() == [Courtier.jester, :duchess, :bishop, :treasurer]
}

fn after_twenty_trials() -> Play {
  var play = Play(Reign(:barony, 1), Sketch {})
  for decree in twenty_trials { _ = play.float(decree) }
  play
}

test "the Vizier gives audiences from the first trial until the proclamation" {
  var play = Play(Reign(:barony, 1), Sketch { draft: [at(0, 0), at(1, 0), at(2, 0)] })
  expect play.consult() == :refused
  _ = play.float(at(5, 5))
  expect play.consult() == :reported and not play.untried_doubts().is_empty()
  expect play.proclaim() and play.consult() == :refused
  expect play.counsel == Counsel { audiences: 1 } and play.untried_doubts().is_empty()
}

test "an audience is paid for once, and again after any change that he could see" {
  var play = after_twenty_trials()
  expect play.consult() == :reported and play.consult() == :repeated
  expect play.count_toward_par() == 21 and play.reign.trials_left() == 16
  match each(0..3) {
    0 => _ = play.float(at(0, 0))
    1 => play.place(:bishop, at(5, 5))
    else => _ = play.toggle_decree(at(5, 5))
  }

  expect not play.is_report_current()
  expect play.consult() == :reported and play.counsel.audiences == 2
}

test "a change that's taken back, or a trial that's recalled, leaves the report current" {
  var play = after_twenty_trials()
  for courtier in [Courtier.jester, :duchess] { play.place(courtier, at(5, 5)) }
  for tax in 0..3 { _ = play.toggle_decree(at(tax, 0)) }
  expect play.consult() == :reported

  _ = play.float(twenty_trials[0])
  play.place(:jester, none)
  play.place(:jester, at(5, 5))
  for _ in 0..2 { _ = play.toggle_decree(at(0, 0)) }
  expect play.consult() == :repeated
}

test "a dot loses its mark once it's tried, and the others stay" {
  var play = after_twenty_trials()
  _ = play.consult()
  marked = play.untried_doubts()
  _ = play.float(at(7, 7))
  expect marked.size == 17 and play.untried_doubts() == marked.filter(dot => dot != at(7, 7))
  expect play.untried_doubts().size == 16
}
