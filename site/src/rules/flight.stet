// One flight over one village, from take-off to the crowd's cheer.
import ./ballot { Candidate }
import ./count { Count, box_count }
import ./crowd { Reading, is_fair, read_sky }
import ./election { fill_boxes, has_two_upsets, is_never_tied }
import ./fee { Fee }
import ./letters { dots_of }
import ./likeness { likeness }
import ./plane { Plane, Stick, is_in_sky }
import ./promises {
  are_bulletins_exact, cheer_for, has_clock_ticked, is_in_step, is_paid_exactly, is_read_afresh,
  is_scoop_timed, is_smoke_exact, is_stroke_exact, trailed,
}
import ./smoke { Smoke }
import ./ticks { ticks_per_second }
import ./vector { Vector }
import ./villages { Mascot, Village, mascots_of }
import ./writing_area { is_in_writing_area }

const ticks_between_readings = 30

// What the plane is doing to the sky that it passes through.
pub type Trail = clear | smoke | scrub

pub data Controls { stick: Stick = Stick {}, trail: Trail = :clear }

pub type Flight {
  pub readonly village: Village,
  pub readonly count: Count,
  pub readonly fee: Fee,
  pub readonly plane: Plane = Plane {},
  pub readonly trail: Trail = :clear,
  pub readonly smoke: Smoke = Smoke {},
  pub readonly reading: Reading = Reading {},
  // For each box but the latest, whether the crowd made out its leader when the next one came.
  pub readonly bulletins: List<Bool> = [],
  // Landing early stops the count's clock where it is.
  pub readonly has_landed_early: Bool = false,
}
  claim @count.final_seconds == @village.final_seconds
  claim @bulletins.size == @count.opened - 1
  // The lead is never tied, and changes at least twice.
  claim is_never_tied(@count.boxes) and has_two_upsets(@count.boxes)
  // The cheer goes to the letter that best matches the smoke that's left, whoever has won.
  claim if @is_over() { is_fair(@reading, @smoke.places(), @village) }
  // No flight ends with a box still shut, even if it's landed early.
  claim if @is_over() { @count.opened == 5 }
  // A flight that ran out of time wasn't landed early.
  claim not (@has_landed_early and @count.is_over())
  // All the smoke that there is to read is in the writing area.
  claim every puff in @smoke.puffs { is_in_writing_area(puff.position) }
  // The plane stays in the sky, and never hits the village.
  claim is_in_sky(@plane.position)
  // Until the pilot lands, the fee keeps up with the count. After that, no scoop is open.
  claim if @has_landed_early { @fee.scoop_seconds_left == 0 } else { is_in_step(@fee, @count) }
  // However a flight ends, the fee has one cheer in it at most.
  claim @fee.cheer == if @is_over() { cheer_for(@reading, @count.leader()) } else { 0 }

pub fn Flight.new(village: Village, seed: Int) -> Flight {
  claim result.village == village and result.count.ticks_flown == 0
  claim result.smoke.puffs.is_empty() and result.smoke.stroke_end is none
  claim result.fee.total() == 0 and not result.has_landed_early

  count = Count(fill_boxes(seed), village.final_seconds)
  Flight { village, count, fee: Fee(count.leader()) }
}

pub fn Flight.mascot(self, candidate: Candidate) -> Mascot { mascots_of(@village)[candidate] }
pub fn Flight.leader(self) -> Mascot { @mascot(@count.leader()) }
pub fn Flight.is_read_right(self) -> Bool { @reading.makes_out(@count.leader()) }
pub fn Flight.is_over(self) -> Bool { @count.is_over() or @has_landed_early }

// There's no winner to cheer until the last box is in.
pub fn Flight.can_land(self) -> Bool { @count.opened == box_count and not @is_over() }

pub fn Flight.crowds_pick(self) -> Mascot? {
  // No mascot is passed over for one whose initial is less like the smoke.
  claim if @is_over() {
    smoke = @smoke.places()
    match result {
      none => @smoke.puffs.is_empty()
      some(cheered) => mascots_of(@village).has(cheered) and every rival in mascots_of(@village) {
        likeness(smoke, dots_of(rival)) <= likeness(smoke, dots_of(cheered))
      }
    }
  }

  @mascot(try @reading.pick)
}

// Whether the smoke matches none of the village's initials by as much as 40%.
pub spec fn Flight.is_illegible(self) -> Bool {
  every mascot in mascots_of(@village) { likeness(@smoke.places(), dots_of(mascot)) < 40 }
}

// Whether the smoke matches this initial by 40% or more, and no other by more.
spec fn Flight.spells(self, mascot: Mascot) -> Bool {
  percent = likeness(@smoke.places(), dots_of(mascot))
  percent >= 40
    and every rival in mascots_of(@village) { likeness(@smoke.places(), dots_of(rival)) <= percent }
}

// The pilot is never told to write a name that's only level with another on the board.
pub proof fn leader_is_clear(flight: Flight, rival: Candidate) {
  claim rival == flight.count.leader()
    or flight.count.tally[rival] < flight.count.tally[flight.count.leader()]
}

pub fn Flight.tick(edit self, controls: Controls) {
  // The clock moves on, over the same village and election.
  claim has_clock_ticked(old self, self) and @has_landed_early == old @has_landed_early
  claim @village == old @village and @count.boxes == old @count.boxes

  // The smoke is just what the pilot's trail and the wind make it.
  claim old @is_over() or is_smoke_exact(old self, self, controls.trail)
  claim old @is_over() or is_stroke_exact(old self, self, controls.trail)

  // The crowd reads the sky afresh twice a second.
  claim if @count.ticks_flown % (ticks_per_second / 2) == 0 { is_read_afresh(self) }

  // The bulletins are true, and smoke that's like no letter never counts toward Town crier.
  claim are_bulletins_exact(old self, self)
  claim if @is_illegible() {
    @bulletins.count(was_right => was_right) == (old @bulletins).count(was_right => was_right)
  }

  // The pay is exact. It never falls, and rises only while the smoke is the leader's letter.
  claim old @is_over() or is_paid_exactly(old @fee, @fee, @count, @reading)
  claim @fee.total() >= old @fee.total()
  claim @fee.total() == old @fee.total() or @spells(old @leader())

  // The end is final: no more flying can change the smoke, the cheer or the fee.
  claim if old @is_over() {
    identical(@smoke.puffs, old @smoke.puffs) and @reading == old @reading and @fee == old @fee
  }

  @smoke.fade_wisps()
  if @is_over() {
    @trail = :clear
    @plane.tick(@plane.stick_toward(next_on_circuit(@plane.position)))
    return
  }

  @plane.tick(controls.stick)
  @trail = controls.trail
  leave_trail(edit @smoke, @plane, @trail, @count.leader())
  @smoke.drift(@village.wind, @count.seconds_flown())
  @smoke.thin_outside_area()

  (leader_before, opened_before) = (@count.leader(), @count.opened)
  @count.tick()
  has_new_box = @count.opened > opened_before
  if has_new_box or @count.is_over() or @count.ticks_flown % ticks_between_readings == 0 {
    @reading = read_sky(@smoke.places(), @village)
  }

  if has_new_box { @bulletins.push(@reading.makes_out(leader_before)) }
  pay(edit @fee, @count, @reading)
}

// Ends the flight before time is up, if it can be ended.
pub fn Flight.land_early(edit self) {
  spec is_allowed = old @count.opened == 5 and old @count.ticks_left() > 0
  claim @has_landed_early == is_allowed

  // A landing that's refused changes nothing, and nor does a second one.
  claim if not is_allowed or old @has_landed_early { identical(self, old self) }

  // The smoke, the clock and the bulletins stay as the pilot left them.
  claim identical(self, Flight {
    ..old self,
    reading: @reading,
    fee: @fee,
    has_landed_early: @has_landed_early,
  })

  // The wages and scoops are kept, and none is added for a second that wasn't flown to its end.
  claim @fee.rows == old @fee.rows

  // Landing never costs a coin that was earned, and earns none unless the smoke is the winner's
  // letter.
  claim @fee.total() >= old @fee.total()
  claim @fee.total() == old @fee.total() or @spells(@leader())

  if not @can_land() { return }

  // The latest reading can be half a second old.
  @reading = read_sky(@smoke.places(), @village)
  @fee.close_scoop()
  @fee.pay_cheer(@reading)
  @has_landed_early = true
}

// Brings the fee up to date with a count that has just ticked.
fn pay(edit fee: Fee, count: Count, reading: Reading) {
  proved require count.ticks_flown > 0 and fee.cheer == 0
  proved require fee.rows.size == min(5, 1 + (count.ticks_flown - 1) / (15 * ticks_per_second))
  proved require fee.rows.size < count.opened or fee.latest_row().leader == count.leader()
  proved require is_scoop_timed(fee, count.ticks_flown - 1)
  claim is_in_step(fee, count) and is_paid_exactly(old fee, fee, count, reading)

  if count.ticks_flown % ticks_per_second == 0 { fee.pay_second(reading) }
  if count.opened > fee.rows.size { fee.open_box(count.leader()) }
  if count.is_over() { fee.pay_cheer(reading) }
}

fn leave_trail(edit smoke: Smoke, plane: Plane, trail: Trail, color: Candidate) {
  claim identical(smoke.puffs, trailed(old smoke, plane, trail, color))

  if trail == :smoke { smoke.write_to(plane.tail(), color) } else { smoke.end_stroke() }
  if trail == :scrub { smoke.scrub(plane.position, plane.velocity() * -0.6) }
}

// A plane that keeps heading for this circles the letter at a safe distance.
pub fn next_on_circuit(place: Vector) -> Vector {
  Vector.polar(place.y.atan2(place.x) - 0.5, 310.0)
}
