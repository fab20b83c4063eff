// The Sinking Throne: find each courtier's circle from the height of the throne alone.
import icons { Icon }
import site
import widgets/dialog
import widgets/toasts
import widgets/tooltips

import ./chart_view { Chart }
import ./desk_view { Desk }
import ./game
import ./hall_view { Hall }
import ./realms_view { RealmPicker }
import ./sharing
import ./succession

const config = site.Config { base: "./" }

var is_picking_realm = false

task open_palace {
  succession.resume()
  await sharing.follow_link()
}

view Page() {
  <div class="palace dark">
    <Masthead/>
    <main>
      <Hall/>
      <Chart/>
      <Desk/>
    </main>
    if @is_picking_realm { <RealmPicker on.close={@is_picking_realm = false}/> }
    <dialog.ConfirmDialog/>
    <toasts.ToastList/>
    <tooltips.Tooltips/>
  </div>
}

view Masthead() {
  <header class="masthead">
    <h1>"The Sinking Throne"</h1>
    <p id="court">{game.court_name}</p>
    <nav aria-label="Game">
      <button
        class="ghost icon"
        aria-label="Share this court"
        data-tip="Share this court"
        on.click={sharing.copy_link()}
      >
        <Icon name={icons.link}/>
      </button>
      <button on.click={@is_picking_realm = true}>"New reign"</button>
    </nav>
  </header>
}
