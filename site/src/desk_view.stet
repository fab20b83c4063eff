// The column beside the chart, with the trials that are left and the list of courtiers.
import ./game
import ./roster_view { Roster }

pub view Desk() {
  <section class="desk" aria-label="Your desk">
    <Tally/>
    <Roster/>
  </section>
}

// There's a seal for each trial, and those within par are gold.
view Tally() {
  live realm = game.reign.realm

  <div class="tally">
    <p>
      <b id="trials-left">"{game.reign.trials_left().with_noun("trial", "trials")} left"</b>
      <span id="par">"{game.reign.trials.size} used, par {@realm.par}"</span>
    </p>
    <div class="seals" aria-hidden="true">
      for i in 0..@realm.trial_limit {
        <i class.within-par={i < @realm.par} class.spent={i < game.reign.trials.size}></i>
      }
    </div>
  </div>
}
