// The column beside the chart, with the trials that are left, the courtiers and the tools.
import widgets/tabs

import ./ceremony
import ./controls { Tool }
import ./draft_view { Draft }
import ./game
import ./roster_view { Roster }
import ./rules/sketch { fit }
import ./verdict_view { Judgment, WhatNext }
import ./vizier_view { Vizier }
import ./wording { trials_and_audiences }

pub view Desk() {
  <section class="desk" aria-label="Your desk">
    if ceremony.verdict is some(verdict) { <Judgment verdict={verdict}/> } else { <Tally/> }
    if not game.reign.is_over() { <Vizier/> }
    <Roster/>
    if not game.reign.is_over() {
      <Tools/>
    } else if ceremony.verdict is some(verdict) {
      <WhatNext is_won={verdict.is_won}/>
    } else {
      <p class="hush">"Hear ye! The masks come off, and the decrees are read…"</p>
    }
  </section>
}

view Tools() {
  <tabs.Tabs
    id="tools"
    aria-label="What a click on the chart does"
    items={Tool.all}
    selected={controls.tool}
    on.select={controls.use_tool(value)}
  >
    view label(tool) { {tool.title} }
  </tabs.Tabs>
  <tabs.Panel id="tools">
    match controls.tool {
      :trial if game.reign.trials_left() == 0 => {
        <p>"Your trials are spent. Finish your map, and then choose your three decrees."</p>
        <Evidence/>
      }
      :trial => {
        <p>
          "Pick a point to float a trial decree. Your throne rises a notch for each courtier whose hidden circle holds it."
        </p>
        <Evidence/>
      }
      :map => {
        <p>
          "Pick a point to center the {controls.chosen.title}’s circle. "
          "Dots without a ring are ruled out, and some with one may be too."
        </p>
        <Evidence/>
      }
      :decree => <Draft/>
    }
  </tabs.Panel>
}

// This is the key to the coins, and counts each kind.
view Evidence() {
  live circles = controls.shown_sketch.circles()
  live fits = game.reign.trials.map(trial => fit(trial, @circles))

  if @fits.is_empty() {
    <p class="goal">
      "Find the circles, then proclaim three decrees that please everyone at least once."
    </p>
  } else {
    <ul class="evidence" aria-label="How your map fits the trials">
      <li><i class="exact"></i>"{@fits.count(it => it == :exact)} explained by your map"</li>
      <li><i class="too-few"></i>"{@fits.count(it => it == :too_few)} in too few circles"</li>
      <li><i class="too-many"></i>"{@fits.count(it => it == :too_many)} in too many circles"</li>
    </ul>
  }
}

// There's a seal for each trial, and those within par are gold. Each audience leaves one fewer.
view Tally() {
  live realm = game.reign.realm
  live audiences = game.play.counsel.audiences

  <div class="tally">
    <p>
      <b id="trials-left">"{game.reign.trials_left().with_noun("trial", "trials")} left"</b>
      <span id="par">
        "{game.play.count_toward_par()} {if @audiences == 0 { "used" } else { "counted" }}, par {@realm.par}"
      </span>
    </p>
    <div class="seals" aria-hidden="true">
      for i in 0..@realm.trial_limit {
        <i
          class.within-par={i + @audiences < @realm.par}
          class.spent={i < game.reign.trials.size}
        ></i>
      }
    </div>
    if @audiences > 0 {
      <small id="counted">{trials_and_audiences(game.play)}</small>
    }
  </div>
}
