import widgets/dialog { Dialog }
import ../game
import ../input
import ./give_up { GiveUp }
import ./goals { Goals }
import ./how_to_fly { HowToFly }

// A key that's pressed in a dialog never reaches the page's own handler.
fn press_key_in_pause(event: KeyEvent) {
  input.ignore_repeat(event)
  if input.asks_to_land(event) {
    event.prevent_default()
    game.land_now()
  }
}

pub view PauseDialog() {
  <Dialog
    class="paper"
    aria-label="Paused"
    on.close={game.resume()}
    on.keydown={press_key_in_pause(event)}
  >
    <h2>"Paused"</h2>
    <HowToFly/>
    if not game.flight.can_land() { <p class="muted">"You can land once the last box is in."</p> }
    <div class="row">
      <button class="primary" autofocus on.click={game.resume()}>"Fly on"</button>
      <button disabled={not game.flight.can_land()} on.click={game.land_now()}>"Land now"</button>
      if game.tour is none {
        <button on.click={game.take_off(game.flight.village)}>"Start again"</button>
        <button on.click={game.show_menu(game.flight.village)}>"Villages"</button>
      } else {
        <GiveUp/>
      }
      <Goals/>
    </div>
  </Dialog>
}
