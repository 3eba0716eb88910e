import ./game
import ./keys
import ./pointers
import ./views/boards { Announcement, CountBoard, CrowdBoard }
import ./views/briefing { Briefing }
import ./views/cockpit { Cockpit }
import ./views/gazette { Gazette }
import ./views/menu { Menu }
import ./views/pause { PauseDialog }
import ./views/purse { Purse }
import ./views/sky { Sky }
import ./views/slip { SlipBoard }
import ./views/zoom_notice { ZoomNotice }
import ./zoom

// A key that's let go in another window is never reported, and nobody is flying anyway.
task pause_when_away {
  loop {
    await Window.wait_for(["blur", "visibilitychange"])
    game.pause()
  }
}

view Page() {
  <main
    class="at-{game.phase.name} light"
    data-view={if zoom.closeup is none { "whole" } else { "zoomed" }}
    on.keydown={keys.press(event)}
    on.keyup={keys.release(event)}
    on.mount={pointers.listen()}
    on.contextmenu={if game.phase == :flying { event.prevent_default() }}
  >
    <Sky/>
    if game.phase == :finished { <Gazette/> }
    if game.phase == :preflight {
      if game.tour is some(tour) { <Briefing tour={tour}/> } else { <Menu/> }
    } else {
      <CountBoard/>
      <CrowdBoard/>
    }
    if game.phase == :finished { <SlipBoard/> }
    if game.is_in_flight {
      <Purse/>
      <Announcement/>
      <Cockpit/>
    }
    if game.is_waiting and zoom.closeup is some(closeup) { <ZoomNotice closeup={closeup}/> }
    if game.phase == :paused { <PauseDialog/> }
  </main>
}
