// The Sinking Throne: find each courtier's circle from the height of the throne alone.
import ./chart_view { Chart }
import ./game
import ./hall_view { Hall }

view Page() {
  <div class="palace dark">
    <header class="masthead">
      <h1>"The Sinking Throne"</h1>
    </header>
    <main>
      <Hall/>
      <Chart/>
      <section class="desk" aria-label="Your desk">
        <p id="trials-left">"{game.reign.trials_left().with_noun("trial", "trials")} left"</p>
      </section>
    </main>
  </div>
}
