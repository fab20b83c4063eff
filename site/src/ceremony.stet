// The end of a reign, where the three decrees are read out one at a time. The outcome is settled
// before the reading begins, so this is only for show.
import ./art/portraits { Mood }
import ./game
import ./rules/court { decree_count, numerals }
import ./rules/realm { Courtier }
import ./rules/reign { DecreesRead }
import ./rules/sketch { Sketch, true_ideals }
import ./rules/verdict { judge, remedy_for }
import ./sound
import ./wording { name_all }

const time_per_decree = 2200ms

var decrees_read: DecreesRead = decree_count

live court = game.reign.revealed_court()
live heard = if game.reign.is_over() { game.reign.proclaimed[..@decrees_read] } else { [] }
live pleased = game.reign.pleased_by(@heard)

// The verdict, and the truth that goes with it, wait for the end of the reading.
pub live verdict = if read_out.running { none } else { judge(game.play) }

pub live truth = if @verdict is not none and @court is some(court) {
  some(Sketch { ideals: true_ideals(court), draft: game.sketch.draft })
} else {
  none
}

pub live remedy = if @verdict is none { [] } else { remedy_for(game.play) }

// The decree that the throne stands on, with its height.
pub live under_throne = game.reign.under_throne(@decrees_read)
pub live height = @under_throne?.height else 0

pub fn proclaim() {
  if game.proclaim() { read_out() }
}

action read_out() {
  restart if running

  for i, decree in copy game.reign.proclaimed {
    @decrees_read = i + 1
    approvers = game.reign.pleased_by([decree])
    game.announce("Decree {numerals[i]} pleases {name_all(approvers)}.")
    sound.play_height(@height)
    await sleep(time_per_decree)
  }

  game.announce(last_words())
  sound.play_ending(game.reign.is_won())
}

pub fn stop() {
  read_out.stop()
  @decrees_read = decree_count
}

pub fn last_words() -> Text {
  foes = game.courtiers.filter(courtier => not @pleased.has(courtier))
  if foes.is_empty() { return "The whole court is content. Long may you reign!" }
  "Nothing pleased {name_all(foes, conjunction: "or")}, so into the moat you go."
}

pub fn mood_of(courtier: Courtier) -> Mood {
  if not game.reign.is_over() { return :masked }
  if @pleased.has(courtier) { return :pleased }
  if @verdict is none { :waiting } else { :angry }
}
