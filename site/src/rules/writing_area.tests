import ./letters { dots_of }
import ./plane { Plane }
import ./smoke { Puff, Smoke }
import ./villages { Village, mascots_of }

test "the area goes 360 to each side, and 300 up and down" {
  (across, down) = (each(-1.0, 1.0), each(-1.0, 1.0))
  expect is_in_writing_area(Vector(360.0 * across, 300.0 * down))
  expect not is_in_writing_area(Vector(360.1 * across, 0.0))
  expect not is_in_writing_area(Vector(0.0, 300.1 * down))
}

test "every letter has room to drift until time is up, whichever box it was written for" {
  village = Village.all[each(0..3)]
  dots = mascots_of(village).flat_map(dots_of)
  var smoke = Smoke { puffs: dots.map(dot => Puff { position: dot, color: 0 }) }
  for tick in each(0..5) * 900..(60 + Int(village.final_seconds)) * 60 {
    smoke.drift(village.wind, F64(tick) / 60.0)
    expect smoke.places().count(is_in_writing_area) == dots.size
  }
}

test "the wash reaches every part of the area, right into its corners" {
  place = Vector(area_reach.x * F64(each(-4..=4)), area_reach.y * F64(each(-4..=4))) / 4.0
  var plane = Plane {}, smoke = Smoke { puffs: [Puff { position: place, color: 0 }] }
  for _ in 0..10 * 60 {
    plane.tick(plane.stick_toward(place))
    smoke.scrub(plane.position, Vector {})
  }

  expect smoke.puffs.is_empty()
}

expect nearest_in_writing_area(Vector(-500.0, 20.0)) == Vector(-360.0, 20.0)
expect nearest_in_writing_area(Vector(400.0, -400.0)) == Vector(360.0, -300.0)
