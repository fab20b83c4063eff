// The three decrees that the player means to proclaim.
import icons { Icon }

import ./game
import ./rules/court { numerals }
import ./wording { name_all }

pub view Draft() {
  live draft = game.sketch.draft

  <p id="forecast">
    if @draft.is_empty() {
      "Pick three points that together please everyone."
    } else if game.left_out.is_empty() {
      "If your map is right, everyone is pleased."
    } else if game.left_out.size > 2 {
      "Your map leaves {game.left_out.size} courtiers out."
    } else {
      "Your map leaves out {name_all(game.left_out)}."
    }
  </p>
  <ol class="draft" aria-label="Your decrees">
    for i, numeral in numerals key i {
      <li class.blank={i >= @draft.size}>
        <b>{numeral}</b>
        if @draft.get(i) is some(decree) {
          <span>{decree.describe()}</span>
          <button
            class="ghost icon small"
            aria-label="Strike out decree {numeral}"
            on.click={game.toggle_decree(decree)}
          >
            <Icon name={icons.x}/>
          </button>
        } else {
          <span>"Not yet chosen"</span>
        }
      </li>
    }
  </ol>
}
