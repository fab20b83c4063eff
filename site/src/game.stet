// The state of the game that's being played, and the moves that change it.
import ./rules/chart { Point }
import ./rules/play { Consulted }
import ./rules/realm { Courtier }
import ./rules/reign { Trial }
import ./rules/vizier { Brief }
import ./sound
import ./succession
import ./wording { name_court }

const invitation = "Pick a point on the chart, and watch your throne."

pub var play = succession.saved_play()
pub live reign = @play.reign
pub live sketch = @play.sketch

// What the herald last said, which a screen reader says too.
pub var news = invitation

// This goes up whenever the court hears a decree, so that the throne can stir.
pub var decrees_heard = 0

// The last question that was too long for the Vizier, which he needn't try again.
var stumped_by: Brief? = none
pub live is_vizier_stumped = @stumped_by == @play.brief()

pub live courtiers = @reign.realm.courtiers()

pub live court_name = name_court(@reign.realm, @reign.number)

// Those whom the draft leaves out, as far as the player's own map can tell.
pub live left_out = @sketch.left_out(@reign.realm)

pub fn restore() {
  @play = succession.saved_play()
  @news = if @reign.latest_trial is some(trial) { news_of(trial) } else { invitation }
}

pub fn announce(words: Str) {
  @news = words
  @decrees_heard += 1
}

pub fn float(decree: Point) {
  if succession.catch_up() == :overtaken { return }
  outcome = @play.float(decree)
  if outcome is :floated | :recalled {
    @decrees_heard += 1
    succession.save()
    sound.play_height(@reign.latest_trial?.height else panic("a trial was just heard"))
  }

  @news = match (outcome, @reign.latest_trial) {
    (:floated, some(trial)) => news_of(trial)
    (:recalled, some(trial)) => "{news_of(trial)} You had tried that, so it was free."
    (:out_of_trials, _) => "The court will hear no more trials. Choose your three decrees."
    else => return
  }
}

fn news_of(trial: Trial) -> Text {
  if trial.height == 0 {
    return "{trial.decree.describe()}: nobody approves, and your feet are wet."
  }

  "{trial.decree.describe()}: the throne stands {trial.height.with_noun("notch", "notches")} high."
}

pub fn place(courtier: Courtier, ideal: Point?) {
  if succession.catch_up() == :overtaken or @reign.is_over() { return }
  @play.place(courtier, ideal)
  succession.save()
}

pub fn toggle_decree(decree: Point) {
  if succession.catch_up() == :overtaken or @reign.is_over() { return }
  @news = if not @play.toggle_decree(decree) {
    "You have three decrees already. Strike one out first."
  } else if @sketch.draft.has(decree) {
    "You draft a decree of {decree.describe()}."
  } else {
    "You strike out the decree of {decree.describe()}."
  }

  succession.save()
}

pub fn consult() {
  if succession.catch_up() == :overtaken or @reign.is_over() { return }
  outcome = if @is_vizier_stumped { Consulted.cannot_tell } else { @play.consult() }
  if outcome == :reported { succession.save() }
  if outcome == :cannot_tell { @stumped_by = @play.brief() }
  @news = match outcome {
    :reported => "The Vizier bows, and gives his report."
    :repeated => "The Vizier has nothing to add, so that was free."
    :cannot_tell => "The Vizier can’t tell yet, and charges nothing. Spread out a few more trials."
    :refused => "The Vizier needs a trial to reason from."
  }
}

pub fn proclaim() -> Bool {
  if succession.catch_up() == :overtaken or not @play.proclaim() { return false }
  succession.save()
  succession.write_in_annals()
  true
}
