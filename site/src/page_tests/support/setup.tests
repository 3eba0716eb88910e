// How every page test opens the game, in the window and with the election that it needs.
import test_tabs { BrowserTab, css, open_blank_tab, wait }

// A window's width and height.
pub type Screen = (Int, Int)

pub const desktop: Screen = (1280, 800)
pub const upright_phone: Screen = (390, 800)

// A small sky is quicker to paint, so a long test flies in this wherever its window doesn't matter.
pub const small_phone: Screen = (320, 568)

// Every frame has to be painted, so tests fly at the lowest rate that keeps true time.
const frame_rate = 4

// The page draws an election for each flight and each display behind the menu, and in a test they
// always come in the same order. A click on a village starts a display, so it uses one up. These
// are the elections that tests rely on, and how many are used up before each.
pub table Election | skipped: Int {
  // In Bluster Head, Hen leads at first. Little Puddle has Cow twice, Unicorn twice and then Owl.
  usual            | 1
  // Owl leads at first in Little Puddle, and Narwhal in Bluster Head.
  owl_starts       | 2
  // These two are the winners in Little Puddle.
  goose_wins       | 13
  cow_wins         | 14
  // A game that's opened with a touch screen or a logbook has another order, in which only this row
  // holds. It's also the third flight of a tour that's started at once.
  hen_starts       | 5
}

pub fn open_game(
  screen: Screen = desktop,
  has_touch: Bool = false,
  logbook: Str? = none,
) -> BrowserTab {
  tab = open_blank_tab()
  if has_touch { tab.add_touch_screen() }
  if logbook is some(saved) { tab.store(:local, "logbook", saved) }
  tab.visit("/")
  resize(tab, screen)  // Any sooner, this would change the order of the elections.
  tab.set_frame_rate(frame_rate)
  tab
}

pub fn take_off(
  village: Str = "Little Puddle",
  election: Election = :usual,
  screen: Screen = desktop,
  has_touch: Bool = false,
) -> BrowserTab {
  tab = open_game(screen: screen, has_touch: has_touch)
  choose_flight(tab, village, election: election)
  if has_touch { tab.tap("Take off") } else { tab.click("Take off") }
  tab
}

// On a menu that has just been opened, this leaves Take off to start that flight.
pub fn choose_flight(tab: BrowserTab, village: Str, election: Election = :usual) {
  for _ in 0..election.skipped { tab.click(css(".village strong", text: village)) }
}

// This stops at the first briefing, whose display uses up an election too. Owl leads the first
// flight at first, and Hen the third.
pub fn start_tour(screen: Screen = desktop) -> BrowserTab {
  tab = open_game(screen: screen)
  for _ in 1..Election.owl_starts.skipped {
    tab.click(css(".village strong", text: "Upper Bramble"))
  }

  tab.click("County tour")
  tab
}

pub fn reload(tab: BrowserTab) {
  tab.reload()
  tab.set_frame_rate(frame_rate)
}

pub fn resize(tab: BrowserTab, screen: Screen) { tab.resize(screen.0, screen.1) }

// Waits in a small window, and then goes back to the desktop's.
pub fn fast_forward(tab: BrowserTab, time: Duration) {
  resize(tab, small_phone)
  wait(time)
  resize(tab, desktop)
}
