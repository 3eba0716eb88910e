// Ways to fly the plane.
import test_tabs { BrowserTab, css, wait }
import ./looking { on_screen }

// No steering, and Smoke held for the first six seconds.
pub fn lay_a_straight_line(tab: BrowserTab, by_touch: Bool = false) {
  if by_touch { tab.finger_down("Smoke", 10.0, 10.0) } else { tab.key_down("space") }
  wait(6s)
  if by_touch { tab.finger_up() } else { tab.key_up("space") }
}

pub fn point_to(tab: BrowserTab, x: F64, y: F64) {
  (across, down) = on_screen(x, y)
  tab.point_at(css("#sky"), across, down)
}

// Leads the plane round from the top, an hour of the clock face at a time, and slower on the climb.
pub fn write_an_o(tab: BrowserTab) {
  point_to(tab, 250.0, -220.0)
  wait(8s)
  point_to(tab, 0.0, -220.0)
  wait(1500ms)
  tab.pointer_down()
  for hour, quarters in [3, 3, 2, 2, 2, 2, 3, 3, 5, 5, 5, 5, 2] {
    angle = (-120.0 - 30.0 * F64(hour)).to_radians()
    point_to(tab, 190.0 * angle.cos(), 220.0 * angle.sin())
    wait(250ms * quarters)
  }

  tab.pointer_up()
}
