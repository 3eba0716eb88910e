// The smoke in the sky: how it's laid, bent by the wind, and scrubbed or thinned away.
import ./ballot { Candidate }
import ./ticks { tick_seconds }
import ./vector { Vector }
import ./writing_area { is_in_writing_area }

const puff_spacing = 7.0
pub const wash_radius = 46.0
pub const wisp_seconds = 0.6

// Fresh smoke holds its place, and takes this long to give in to the wind.
const seconds_to_loosen = 12.0

// A puff has the color of whoever led when it was laid. Its number gives it a look of its own.
pub data Puff { position: Vector, color: Candidate, number: Int = 0, age: F64 = 0.0 }

// A puff that has gone, as it thins away. It's only for show, and the crowd doesn't read it.
pub data Wisp { position: Vector, velocity: Vector, color: Candidate, age: F64 = 0.0 }

pub data Smoke {
  puffs: List<Puff> = [],
  wisps: List<Wisp> = [],
  // The latest puff of the stroke that's being written, if one is.
  stroke_end: Vector? = none,
  puffs_laid: Int = 0,
}

pub fn Smoke.places(self) -> List<Vector> {
  // The crowd is shown every puff, whatever its color or age, and nothing else.
  claim result.size == @puffs.size
  claim every at, puff in @puffs { identical(result[at], puff.position) }

  @puffs.map(puff => puff.position)
}

pub fn Smoke.write_to(edit self, place: Vector, color: Candidate) {
  claim identical(@puffs, old @puffs + old @puffs_up_to(place, color))
  claim @has_carried_on(old self, place, color)

  fresh = @puffs_up_to(place, color)
  @stroke_end = fresh.last()?.position else (@stroke_end else place)
  @puffs_laid += fresh.size
  @puffs.append(fresh)
}

// A stroke goes on from its latest puff, or until it has one, from where it began.
pub spec fn Smoke.has_carried_on(self, before: Smoke, place: Vector, color: Candidate) -> Bool {
  end = @stroke_end else return false
  match before.puffs_up_to(place, color).last() {
    some(latest) => identical(end, latest.position)
    none => identical(end, before.stroke_end else place)
  }
}

// The puffs that would carry the stroke on to a place. They're spaced by distance, so that a fast
// stroke is as solid as a slow one.
pub fn Smoke.puffs_up_to(self, place: Vector, color: Candidate) -> List<Puff> {
  claim result.is_empty() != ((@stroke_end else place).distance_to(place) >= 7.0)
  claim every puff in result { puff.color == color and puff.age == 0.0 }
  claim every at, puff in result { puff.number == @puffs_laid + at }

  var fresh = List<Puff>(), end = @stroke_end else place
  while end.distance_to(place) >= puff_spacing {
    end = end.toward(place, puff_spacing / end.distance_to(place))
    fresh.push(Puff { position: end, color, number: @puffs_laid + fresh.size })
  }

  fresh
}

pub fn Smoke.end_stroke(edit self) { @stroke_end = none }

pub fn Smoke.scrub(edit self, propeller: Vector, blast: Vector) {
  // The wash takes all the smoke in its reach, and leaves the rest just as it was.
  claim identical(@puffs, (old @puffs).filter(puff => not puff.is_in_wash(propeller)))

  for puff in @puffs {
    if puff.is_in_wash(propeller) { @wisps.push(puff.as_wisp(blast)) }
  }

  @puffs.retain(puff => not puff.is_in_wash(propeller))
}

pub fn Smoke.thin_outside_area(edit self) {
  // All the smoke outside the writing area goes, and the rest is left just as it was.
  claim identical(@puffs, (old @puffs).filter(puff => is_in_writing_area(puff.position)))

  for puff in @puffs {
    if not is_in_writing_area(puff.position) { @wisps.push(puff.as_wisp(Vector {})) }
  }

  @puffs.retain(puff => is_in_writing_area(puff.position))
}

fn Puff.as_wisp(self, blast: Vector) -> Wisp {
  scatter = Vector.polar(F64(@number) * 2.4, 130.0)
  Wisp { position: @position, velocity: blast + scatter, color: @color }
}

pub fn Puff.is_in_wash(self, propeller: Vector) -> Bool {
  claim result == (@position.distance_to(propeller) <= 46.0)

  @position.distance_to(propeller) <= wash_radius
}

pub fn Smoke.drift(edit self, wind: F64, seconds_flown: F64) {
  claim identical(@puffs, (old @puffs).map(puff => puff.drifted(wind, seconds_flown)))

  for edit puff in @puffs { puff = puff.drifted(wind, seconds_flown) }
}

// The puff after one more tick in the wind.
pub fn Puff.drifted(self, wind: F64, seconds_flown: F64) -> Puff {
  claim result.color == @color and result.number == @number

  age = @age + tick_seconds
  looseness = min(1.0, age / seconds_to_loosen)
  step = current_at(@position, seconds_flown) * (wind * looseness * tick_seconds)
  Puff { ..self, position: @position + step, age }
}

// The wind differs with height, so it bends a line as well as moving it.
fn current_at(place: Vector, seconds: F64) -> Vector {
  across = 0.45 + 0.75 * (place.y / 95.0 + seconds / 30.0).sin()
  Vector(across, 0.4 * (place.x / 80.0 + seconds / 20.0).sin())
}

pub fn Smoke.fade_wisps(edit self) {
  for edit wisp in @wisps {
    wisp.age += tick_seconds
    wisp.position += wisp.velocity * tick_seconds
  }

  @wisps.retain(wisp => wisp.age < wisp_seconds)
}
