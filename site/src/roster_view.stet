// The list of courtiers, which is also the chart's key.
import browser
import icons { Icon }

import ./art/portraits { Mood, color_of, paint_courtier }
import ./ceremony
import ./controls
import ./game
import ./rules/realm { Courtier }

pub view Roster() {
  <ul class="roster" aria-label="The court">
    for courtier in game.courtiers key courtier.name { <Seat courtier={courtier}/> }
  </ul>
}

view Seat(courtier: Courtier) {
  live ideal = game.sketch.ideals.get(courtier)

  <li style.--color={color_of(courtier)} class.chosen={controls.placing == courtier}>
    <button
      class="plain seat"
      aria-label="Place the {courtier.title}, radius {radius_of(courtier)}"
      aria-pressed={controls.placing == courtier}
      disabled={game.reign.is_over()}
      on.click={controls.choose(courtier)}
    >
      <Portrait courtier={courtier} mood={ceremony.mood_of(courtier)}/>
      <span>
        <span>
          <b>{courtier.title}</b>" "<small class="radius">"radius {radius_of(courtier)}"</small>
        </span>
        <small class="whereabouts">{whereabouts(courtier)}</small>
      </span>
    </button>
    if @ideal is not none and not game.reign.is_over() {
      <button
        class="ghost icon small"
        aria-label="Lift the {courtier.title} off the map"
        on.click={game.place(courtier, none)}
      >
        <Icon name={icons.x}/>
      </button>
    }
  </li>
}

fn whereabouts(courtier: Courtier) -> Text {
  guess = game.sketch.ideals.get(courtier)
  ideal = ceremony.truth?.ideals.get(courtier) else {
    return guess?.describe_briefly() else "Not on your map"
  }

  "{if guess == ideal { "Found at" } else { "Hid at" }} {ideal.describe_briefly()}"
}

fn radius_of(courtier: Courtier) -> Text {
  "{courtier.width / 2}{if courtier.width % 2 == 1 { "½" } else { "" }}"
}

// A canvas is painted when it appears, so a new mood gets a new one.
view Portrait(courtier: Courtier, mood: Mood) {
  <canvas
    key={mood.name}
    aria-hidden="true"
    on.mount={paint_courtier(element, courtier, mood)}
  ></canvas>
}
