// How the reign went.
import icons { Icon }

import ./game
import ./rules/realm { Realm }
import ./rules/verdict { Verdict }
import ./sharing
import ./succession
import ./wording { trials_and_audiences }

pub view Judgment(verdict: Verdict) {
  <div class="verdict" class.lost={not verdict.is_won}>
    <h2 id="verdict" tabindex="-1" autofocus>{epithet(verdict)}</h2>
    <p id="crowns">"{verdict.crowns()} of 3 crowns"</p>
    <ul>
      <Crown is_earned={verdict.is_won}>
        if verdict.is_won { "Everyone was pleased" } else { "Someone was never pleased" }
      </Crown>
      <Crown is_earned={verdict.is_won and verdict.is_mapped}>
        if verdict.is_mapped { "Your map was true" } else { "Your map was not true" }
      </Crown>
      <Crown is_earned={verdict.is_won and verdict.is_within_par}>
        "{trials_and_audiences(game.play)}, with par at {game.reign.realm.par}"
      </Crown>
    </ul>
  </div>
}

// A winner is offered a larger realm, while there is one.
pub view WhatNext(is_won: Bool) {
  live realm = game.reign.realm
  live promotion = if is_won { @realm.next() } else { none }

  <div class="what-next">
    if @promotion is some(next) {
      <button class="primary" on.click={begin(next)}>"On to the {next.name}"</button>
    }
    <button class.primary={@promotion is none} on.click={begin(@realm)}>
      "Another {@realm.name}"
    </button>
    <button class="ghost" on.click={sharing.copy_link()}>
      <Icon name={icons.link}/>"Share how it went"
    </button>
  </div>
}

// The button is about to go, so the focus is given to where the game is played.
fn begin(realm: Realm) {
  _ = succession.begin_at_random(realm)
  Window.focus("chart")
}

view Crown(is_earned: Bool, children: view()) {
  <li class.earned={is_earned}><Icon name={icons.crown}/><span>children()</span></li>
}

fn epithet(verdict: Verdict) -> Str {
  match (verdict.is_won, verdict.is_mapped, verdict.is_within_par) {
    (false, _, _) => "Your Majesty the Damp"
    (true, true, true) => "Your Majesty the Wise"
    (true, true, false) => "Your Majesty the Patient"
    (true, false, true) => "Your Majesty the Bold"
    (true, false, false) => "Your Majesty the Dry"
  }
}
