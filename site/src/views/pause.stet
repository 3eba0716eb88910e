import widgets/dialog { Dialog }
import ../game
import ../keys
import ./give_up { GiveUp }
import ./goals { Goals }
import ./how_to_fly { HowToFly }

// A key that's pressed in a dialog never reaches the page's own handler, so this passes it on.
pub view PauseDialog() {
  <Dialog class="paper" aria-label="Paused" on.close={game.resume()} on.keydown={keys.press(event)}>
    <h2>"Paused"</h2>
    <HowToFly/>
    if not game.flight.can_land() { <p class="muted">"You can land once the last box is in."</p> }
    <div class="row">
      <button class="primary" autofocus on.click={game.resume()}>"Fly on"</button>
      <button disabled={not game.flight.can_land()} on.click={game.land_now()}>"Land now"</button>
      if game.tour is none {
        <button on.click={game.take_off(game.flight.village)}>"Start again"</button>
        <button on.click={game.show_menu(game.flight.village)}>"Villages"</button>
      } else {
        <GiveUp/>
      }
      <Goals/>
    </div>
  </Dialog>
}
