// The Vizier's corner of the desk, with his price and his latest report.
import browser

import ./art/portraits { paint_vizier, vizier_color }
import ./controls
import ./game
import ./rules/counsel { Audience }
import ./rules/realm { Courtier }
import ./wording { name_all }

pub view Vizier() {
  live is_current = game.play.is_report_current()

  <section class="vizier" style.--mark={vizier_color} aria-label="The Vizier">
    <div class="summons">
      <canvas aria-hidden="true" on.mount={paint_vizier(element)}></canvas>
      <button
        aria-describedby="price"
        aria-keyshortcuts="v"
        disabled={not game.play.can_consult()}
        on.click={if not controls.is_second_click(event) { game.consult() }}
      >
        "Ask the Vizier"
      </button>
      <small id="price">
        if game.is_vizier_stumped {
          "He can’t tell yet. No charge."
        } else if @is_current {
          "Free until something changes."
        } else {
          "Counts as 1 trial toward par."
        }
      </small>
    </div>
    <div aria-live="polite">
      if game.play.counsel.latest is some(audience) {
        // Folding it away brings the tools back into a short window. A new one unfolds.
        <details
          class="report"
          class.stale={not @is_current}
          key={game.play.counsel.audiences}
          open
        >
          <summary id="report-age">
            if @is_current { "His report" } else { "His report is out of date" }
          </summary>
          <p>{on_the_map(audience)}</p>
          <p class.marked={not audience.report.doubts.is_empty()}>
            {on_the_doubt(audience.report.doubts.size)}
          </p>
          if audience.report.at_risk is some(at_risk) { <p>{on_the_decrees(at_risk)}</p> }
        </details>
      }
    </div>
  </section>
}

fn on_the_map(audience: Audience) -> Text {
  if audience.report.calls_map_true() { return "Your map is true." }
  correction = audience.report.correction else return "Your map fits the trials."
  courtier = correction.courtier
  var words = "The {courtier.title} could be at {correction.ideal.describe_briefly()}"
  if audience.sketch.ideals.has(courtier) { words += ", but not where you drew" }
  words + match courtier.seat() {
    0 => "."
    1 => ", if the {Courtier.all[0].title} stays put."
    else => ", if those listed above stay put."
  }
}

fn on_the_doubt(count: Int) -> Text {
  if count == 0 { return "No dot is in doubt." }
  "{count.with_noun("dot is", "dots are")} in doubt."
}

fn on_the_decrees(at_risk: [Courtier]) -> Text {
  if at_risk.is_empty() { return "Your decrees are safe." }
  "Your decrees may leave out {name_all(at_risk, conjunction: "or")}."
}
