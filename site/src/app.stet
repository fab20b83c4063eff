// The Sinking Throne: find each courtier's circle from the height of the throne alone.
import icons { Icon }
import site
import widgets/dialog
import widgets/toasts
import widgets/tooltips

import ./chart_view { Chart }
import ./controls
import ./desk_view { Desk }
import ./game
import ./hall_view { Hall }
import ./help_view { Help }
import ./keys
import ./realms_view { RealmPicker }
import ./rules/choosing
import ./rules/court
import ./rules/play
import ./rules/reign
import ./rules/vizier
import ./sharing
import ./sound
import ./succession
import ./verdict_view

const config = site.Config { base: "./" }

// The reign in play is replaced only when the player asks for another, or another tab has. Any
// reign that the page makes is the saved one, and the save is only written from the reign in play,
// or by `begin`. The last lines lead from there to the player's buttons, and to the link that they
// opened.
claim never uses play.Play.new except [succession.saved_play]

claim never uses Storage.set except [
  succession.save,
  succession.save_new,
  succession.write_in_annals,
  sound.toggle,
]

claim never uses succession.save_new except [succession.begin]

claim never uses succession.begin except [succession.begin_picked, succession.begin_linked]

claim never uses succession.begin_picked except [
  succession.begin_at_random,
  succession.begin_todays,
]

claim never uses succession.begin_at_random except [RealmPicker, verdict_view.WhatNext]
claim never uses succession.begin_todays except [RealmPicker]
claim never uses succession.begin_linked except [sharing.follow_link]
claim never uses sharing.follow_link except [open_palace]

// No tab writes over a reign that it hadn't shown, whether with a move or with a new reign.
claim before succession.save() { succession.catch_up() returned :current }
claim before succession.save_new(_, _) { succession.catch_up() returned :current }

// A link asks before it throws work away. The dialog of realms has a warning instead.
claim before succession.begin_linked(_, _) {
  play.Play.has_work_to_lose returned false or dialog.confirm returned true
}

// The work that it throws away is the very work that it asked about, whatever happened meanwhile.
claim before succession.begin_linked(_, _) {
  not game.play.has_work_to_lose()
    or (any sharing.agrees_to_take(_, _, losing) returned true { losing == game.play })
}

// Asking for the court that's in play never wipes its reign.
claim before succession.save_new(realm, number) {
  succession.is_sitting(realm, number) returned false
}

// A reign goes in the records as it's proclaimed, and not again when it's reloaded.
claim before succession.write_in_annals() { play.Play.proclaim returned true }

// Nothing can peek at the court by dealing it again, or by making a move on a copy of the reign.
// Picking a court looks at it, but only as a reign begins, and gives back nothing but a number.
claim never uses court.deal except [reign.Reign.new, choosing.has_elbow_room]
claim never uses choosing.has_elbow_room except [choosing.random_number, choosing.daily_number]
claim never uses choosing.random_number except [succession.begin_at_random]
claim never uses choosing.daily_number except [succession.begin_todays]
claim never uses reign.Reign.new except [succession.saved_play]
claim never uses reign.Reign.float except [succession.saved_play, game.float]
claim never uses reign.Reign.proclaim except [succession.saved_play, game.proclaim]

// Nor can the page get the Vizier's advice without an audience.
claim never uses vizier.advise except [play.Play.consult]
claim never uses play.Play.consult except [game.consult]

type Overlay = help | realms

var overlay: Overlay? = none

task open_palace {
  succession.resume()
  (realm, number) = sharing.take_link_from_address() else return
  await sharing.follow_link(realm, number)
}

view Page() {
  <div
    class="palace dark"
    on.keydown={keys.press(event)}
    on.pointerdown={controls.press_on_page(event)}
    on.mousedown={controls.count_clicks_on_page(event)}
    on.pointerup={controls.lift_on_page(event)}
  >
    <Masthead/>
    <main>
      <Hall/>
      <Chart/>
      <Desk/>
    </main>
    if @overlay == :help { <Help on.close={@overlay = none}/> }
    if @overlay == :realms { <RealmPicker on.close={@overlay = none}/> }
    <dialog.ConfirmDialog/>
    <toasts.ToastList/>
    <tooltips.Tooltips/>
  </div>
}

view Masthead() {
  live sound_label = if sound.is_on { "Mute" } else { "Unmute" }

  <header class="masthead">
    <hgroup>
      <h1>"The Sinking Throne"</h1>
      <p id="court">{game.court_name}</p>
    </hgroup>
    <nav aria-label="Game">
      <button
        class="ghost icon"
        aria-label={@sound_label}
        data-tip={@sound_label}
        on.click={sound.toggle()}
      >
        if sound.is_on { <Icon name={icons.volume_2}/> } else { <Icon name={icons.volume_x}/> }
      </button>
      <button
        class="ghost icon"
        aria-label="Share this court"
        data-tip="Share this court"
        on.click={sharing.copy_link()}
      >
        <Icon name={icons.link}/>
      </button>
      <button aria-label="How to rule" on.click={@overlay = :help}>
        <Icon name={icons.scroll_text}/>
        <span class="wordy">"How to rule"</span>
      </button>
      <button aria-label="New reign" on.click={@overlay = :realms}>
        <Icon name={icons.crown}/>
        <span class="wordy">"New reign"</span>
      </button>
    </nav>
  </header>
}
