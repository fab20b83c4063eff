// How the reign went.
import icons { Icon }

import ./game
import ./rules/verdict { Verdict }

pub view Judgment(verdict: Verdict) {
  <div class="verdict" class.lost={not verdict.is_won}>
    <h2 id="verdict" tabindex="-1" autofocus>{epithet(verdict)}</h2>
    <p id="crowns">"{verdict.crowns()} of 3 crowns"</p>
    <ul>
      <Crown is_earned={verdict.is_won}>
        if verdict.is_won { "Everyone was pleased" } else { "Someone was never pleased" }
      </Crown>
      <Crown is_earned={verdict.is_won and verdict.is_mapped}>
        if verdict.is_mapped { "Your map was true" } else { "Your map was not true" }
      </Crown>
      <Crown is_earned={verdict.is_won and verdict.is_within_par}>
        "{game.reign.trials.size.with_noun("trial", "trials")}, with par at {game.reign.realm.par}"
      </Crown>
    </ul>
  </div>
}

view Crown(is_earned: Bool, children: view()) {
  <li class.earned={is_earned}><Icon name={icons.crown}/><span>children()</span></li>
}

fn epithet(verdict: Verdict) -> Str {
  match (verdict.is_won, verdict.is_mapped, verdict.is_within_par) {
    (false, _, _) => "Your Majesty the Damp"
    (true, true, true) => "Your Majesty the Wise"
    (true, true, false) => "Your Majesty the Patient"
    (true, false, true) => "Your Majesty the Bold"
    (true, false, false) => "Your Majesty the Dry"
  }
}
