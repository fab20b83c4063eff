// The three decrees that the player means to proclaim.
import icons { Icon }
import widgets/dialog

import ./ceremony
import ./controls
import ./game
import ./rules/court { decree_count, numerals }
import ./succession
import ./wording { name_all }

pub view Draft() {
  live draft = game.sketch.draft

  <p id="forecast">
    if @draft.is_empty() {
      "Pick three points that together please everyone."
    } else if game.left_out.is_empty() {
      "If your map is right, everyone is pleased."
    } else if game.left_out.size > 2 {
      "Your map leaves {game.left_out.size} courtiers out."
    } else {
      "Your map leaves out {name_all(game.left_out)}."
    }
  </p>
  <ol class="draft" aria-label="Your decrees">
    for i, numeral in numerals key i {
      <li class.blank={i >= @draft.size}>
        <b>{numeral}</b>
        if @draft.get(i) is some(decree) {
          <span>{decree.describe()}</span>
          <button
            class="ghost icon small"
            aria-label="Strike out decree {numeral}"
            on.click={if not controls.is_second_click(event) { game.toggle_decree(decree) }}
          >
            <Icon name={icons.x}/>
          </button>
        } else {
          <span>"Not yet chosen"</span>
        }
      </li>
    }
  </ol>
  <button class="primary" disabled={@draft.size < decree_count} on.click={await proclaim_if_sure()}>
    "Proclaim all three"
  </button>
}

// A proclamation can't be taken back, so the player is asked if their own map foresees a loss.
fn proclaim_if_sure() {
  if not game.left_out.is_empty() {
    warning = "By your map, nothing here pleases {name_all(game.left_out, conjunction: "or")}. This ends your reign."
    asked_about = succession.snapshot()
    is_sure = await dialog.confirm(
      "Proclaim anyway?",
      detail: warning,
      accept: "Proclaim",
      decline: "Think again",
    )

    if not is_sure or not succession.stands_as(asked_about) { return }
  }

  ceremony.proclaim()

  // On a phone, the button is a long way below the throne.
  Window.scroll_into_view("hall")
}
