import ../game

// This ends a tour, and goes back to the menu.
pub view GiveUp() {
  <button on.click={game.show_menu(game.flight.village)}>"Give up the tour"</button>
}
