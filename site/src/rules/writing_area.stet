// The part of the sky that holds smoke. It's the same on every screen, has room for any letter to
// drift for a whole flight, and is inside the airspace, so that the wash can reach all of it.
import ./vector { Vector }

// How far the area goes each way from the middle of the guide.
pub const area_reach = Vector(360.0, 300.0)

pub fn is_in_writing_area(place: Vector) -> Bool {
  claim result == (-360.0 <= place.x <= 360.0 and -300.0 <= place.y <= 300.0)

  place.x.abs() <= area_reach.x and place.y.abs() <= area_reach.y
}

pub fn nearest_in_writing_area(place: Vector) -> Vector {
  Vector(place.x.clamp(-area_reach.x, area_reach.x), place.y.clamp(-area_reach.y, area_reach.y))
}
