// The rules, in the player's words.
import widgets/dialog
import widgets/shortcuts

import ./keys

pub view Help(on.close) {
  <dialog.Dialog class="help" aria-label="How to rule" on.close={on.close()}>
    <h2 tabindex="-1" autofocus>"How to rule"</h2>
    <p>
      "Each courtier has a secret ideal of taxes and festivals, and approves of any decree in a circle "
      "around it, edge included. You know each circle’s size, but not its place. Ideals lie on the "
      "chart’s dots, never on the outermost ones, and they don’t move."
    </p>
    <ol>
      <li>
        <b>"Try. "</b>
        "Pick a point to float a trial decree. Your throne stands one notch high for each courtier who "
        "approves, but you aren’t told who."
      </li>
      <li>
        <b>"Map. "</b>
        "Pick a courtier, and place their circle. Drag it by its portrait until no trial is gold (in too "
        "few circles) or red (in too many). Then test it, with a trial on each side of its edge. "
        "Rings go only by the rim, and by trials that pleased nobody or everybody. So a dot without one "
        "is ruled out, and a dot with one may be too."
      </li>
      <li>
        <b>"Decree. "</b>
        "Proclaim three decrees. If any courtier likes none of them, you go in the moat. There are always "
        "three that will do."
      </li>
    </ol>
    <p>
      "A win earns a crown. A true map earns a second, and keeping your trials to par earns a third."
    </p>
    <p>
      <b>"The Vizier "</b>
      "knows only what your trials prove, and is never wrong. Once you’ve made a trial, ask him. He names "
      "the first courtier who’s missing from your map or can’t be where you drew, and a dot where they "
      "could be. He puts a ? on each dot whose height is still in doubt. With three decrees drafted, he "
      "says whether they’re safe."
    </p>
    <p>
      "Each audience counts as one trial toward par, but uses none up. It’s free if your trials, map and "
      "decrees are as he last saw them, or if the reckoning is too long and he can’t tell yet."
    </p>
    <details>
      <summary>"Keyboard"</summary>
      <p>
        "On the chart, the arrow keys aim and Enter picks. Delete lifts the circle that you’re placing."
      </p>
      <shortcuts.Sheet commands={keys.commands}/>
    </details>
    <footer><button class="primary" on.click={on.close()}>"To the throne"</button></footer>
  </dialog.Dialog>
}
