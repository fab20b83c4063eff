// The dialog in which a new reign is chosen.
import icons { Icon }
import widgets/dialog

import ./game
import ./rules/realm { Realm }
import ./succession

pub view RealmPicker(on.close) {
  <dialog.Dialog class="picker" aria-label="New reign" on.close={on.close()}>
    <h2 tabindex="-1" autofocus>"Choose a realm"</h2>
    if game.play.has_work_to_lose() {
      <p class="caution">"This abandons the reign that you’re in."</p>
    }
    <div class="realms">
      for realm in Realm.all key realm.name {
        <button class="plain realm" on.click={if succession.begin_at_random(realm) { on.close() }}>
          <RealmSummary realm={realm}/>
        </button>
      }
    </div>
    <footer>
      <button on.click={if succession.begin_todays() { on.close() }}>
        <Icon name={icons.calendar}/>
        "Today’s kingdom"
      </button>
      <button class="ghost" on.click={on.close()}>"Cancel"</button>
    </footer>
  </dialog.Dialog>
}

view RealmSummary(realm: Realm) {
  live record = succession.annals.value.record_in(realm)

  <span class="best" role="img" aria-label="Best: {@record.best} of 3 crowns">
    for i in 0..3 {
      <span class.earned={i < @record.best}><Icon name={icons.crown}/></span>
    }
  </span>
  <b>{realm.title}</b>
  <span>"{realm.seats} courtiers, {realm.trial_limit} trials"</span>
  <small class="record">
    if @record.reigns == 0 { "Not yet ruled" } else { "Won {@record.wins} of {@record.reigns}" }
  </small>
}
