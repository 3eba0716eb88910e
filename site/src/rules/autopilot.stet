// A pilot who has the same controls as the player. It flies the display behind the menu, and shows
// in tests that the villages can be won.
import ./flight { Controls, Flight, Trail, next_on_circuit }
import ./guide { runs_to_scrub, runs_to_write }
import ./letters { dots_of, strokes_of }
import ./vector { Vector }
import ./villages { Mascot }

// A waypoint counts as reached from this far off, which rounds the corners.
const reach = 34.0
const run_up = 110.0
const shortest_run = 4

// A waypoint inside the plane's turning circle is never reached, so the pilot gives up on it.
const patience_ticks = 300

data Waypoint { place: Vector, trail: Trail }

pub type Autopilot { route: List<Waypoint> = [], writing: Mascot? = none, ticks_waited: Int = 0 }

pub fn Autopilot.new() -> Autopilot { Autopilot {} }

pub fn Autopilot.controls(edit self, flight: Flight) -> Controls {
  plane = flight.plane
  @ticks_waited += 1
  if @writing != flight.leader() or @ticks_waited > patience_ticks { @plan(flight) }
  if @route.first() is some(reached) and reached.place.distance_to(plane.position) < reach {
    _ = @route.remove(0)
    @ticks_waited = 0
    if @route.is_empty() { @plan(flight) }
  }

  next = @route.first() else Waypoint { place: next_on_circuit(plane.position), trail: :clear }
  Controls { stick: plane.stick_toward(next.place), trail: next.trail }
}

// Takes on whichever job starts nearest.
fn Autopilot.plan(edit self, flight: Flight) {
  (smoke, leader) = (flight.smoke.places(), flight.leader())
  routes = routes_along(runs_to_scrub(smoke, dots_of(leader)), :scrub)
    + routes_along(runs_to_write(smoke, strokes_of(leader)), :smoke)

  @route = routes.min_by(route => route[0].place.distance_to(flight.plane.position)) else []
  @writing = leader
  @ticks_waited = 0
}

fn routes_along(runs: [List<Vector>], trail: Trail) -> List<List<Waypoint>> {
  var routes = List<List<Waypoint>>()
  for run in runs {
    if run.size < shortest_run { continue }

    // A run can be flown from either end, unless that's a long climb.
    drop = run[run.size - 1].y - run[0].y
    if drop > -200.0 { routes.push(route_along(run, trail)) }
    if drop < 200.0 { routes.push(route_along(run.reversed(), trail)) }
  }

  routes
}

// The route lines up with the run first, and goes on past its end so that all of it is flown.
fn route_along(run: [Vector], trail: Trail) -> List<Waypoint> {
  (first, last) = (run[0], run[run.size - 1])
  approach = first + Vector.polar(run[2].angle_to(first), run_up)
  beyond = last + Vector.polar(run[run.size - 3].angle_to(last), reach + 20.0)

  var route: List<Waypoint> = [Waypoint { place: approach, trail: :clear }]
  for at, place in run {
    route.push(Waypoint { place, trail: if at < 3 { :clear } else { trail } })
  }

  route.push(Waypoint { place: beyond, trail })
  route
}
