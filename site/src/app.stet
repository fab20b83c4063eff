// The Sinking Throne: find each courtier's circle from the height of the throne alone.
import widgets/dialog

import ./chart_view { Chart }
import ./desk_view { Desk }
import ./hall_view { Hall }

view Page() {
  <div class="palace dark">
    <header class="masthead">
      <h1>"The Sinking Throne"</h1>
    </header>
    <main>
      <Hall/>
      <Chart/>
      <Desk/>
    </main>
    <dialog.ConfirmDialog/>
  </div>
}
