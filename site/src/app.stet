// The Sinking Throne: find each courtier's circle from the height of the throne alone.
import widgets/dialog

import ./chart_view { Chart }
import ./desk_view { Desk }
import ./game
import ./hall_view { Hall }
import ./realms_view { RealmPicker }

var is_picking_realm = false

view Page() {
  <div class="palace dark">
    <Masthead/>
    <main>
      <Hall/>
      <Chart/>
      <Desk/>
    </main>
    if @is_picking_realm { <RealmPicker on.close={@is_picking_realm = false}/> }
    <dialog.ConfirmDialog/>
  </div>
}

view Masthead() {
  <header class="masthead">
    <h1>"The Sinking Throne"</h1>
    <p id="court">{game.court_name}</p>
    <nav aria-label="Game">
      <button on.click={@is_picking_realm = true}>"New reign"</button>
    </nav>
  </header>
}
