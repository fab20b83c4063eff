// The Sinking Throne: find each courtier's circle from the height of the throne alone.
import icons { Icon }
import site
import widgets/dialog
import widgets/toasts
import widgets/tooltips

import ./chart_view { Chart }
import ./desk_view { Desk }
import ./game
import ./hall_view { Hall }
import ./help_view { Help }
import ./keys
import ./realms_view { RealmPicker }
import ./sharing
import ./sound
import ./succession

const config = site.Config { base: "./" }

type Overlay = help | realms

var overlay: Overlay? = none

task open_palace {
  succession.resume()
  await sharing.follow_link()
}

view Page() {
  <div class="palace dark" on.keydown={keys.press(event)}>
    <Masthead/>
    <main>
      <Hall/>
      <Chart/>
      <Desk/>
    </main>
    if @overlay == :help { <Help on.close={@overlay = none}/> }
    if @overlay == :realms { <RealmPicker on.close={@overlay = none}/> }
    <dialog.ConfirmDialog/>
    <toasts.ToastList/>
    <tooltips.Tooltips/>
  </div>
}

view Masthead() {
  live sound_label = if sound.is_on { "Mute" } else { "Unmute" }

  <header class="masthead">
    <hgroup>
      <h1>"The Sinking Throne"</h1>
      <p id="court">{game.court_name}</p>
    </hgroup>
    <nav aria-label="Game">
      <button
        class="ghost icon"
        aria-label={@sound_label}
        data-tip={@sound_label}
        on.click={sound.toggle()}
      >
        if sound.is_on { <Icon name={icons.volume_2}/> } else { <Icon name={icons.volume_x}/> }
      </button>
      <button
        class="ghost icon"
        aria-label="Share this court"
        data-tip="Share this court"
        on.click={sharing.copy_link()}
      >
        <Icon name={icons.link}/>
      </button>
      <button aria-label="How to rule" on.click={@overlay = :help}>
        <Icon name={icons.scroll_text}/>
        <span class="wordy">"How to rule"</span>
      </button>
      <button aria-label="New reign" on.click={@overlay = :realms}>
        <Icon name={icons.crown}/>
        <span class="wordy">"New reign"</span>
      </button>
    </nav>
  </header>
}
