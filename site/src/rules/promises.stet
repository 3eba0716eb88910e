// What a flight's claims promise, by subject. These have their own figures, apart from the code's.
import ./ballot { Candidate }
import ./count { Count }
import ./crowd { Reading, is_fair }
import ./fee { Fee }
import ./flight { Flight, Trail }
import ./plane { Plane }
import ./smoke { Puff, Smoke }
import ./ticks { ticks_per_second }
import ./writing_area { is_in_writing_area }

// The clock

// A tick takes one off the clock, unless time is up or the pilot has landed.
pub spec fn has_clock_ticked(before: Flight, after: Flight) -> Bool {
  if after.has_landed_early {
    after.count == before.count
  } else {
    after.count.ticks_left() == max(0, before.count.ticks_left() - 1)
  }
}

// The smoke

// Smoke appears only while Smoke is held, behind the plane. Scrub takes all that's in its wash.
pub spec fn trailed(smoke: Smoke, plane: Plane, trail: Trail, color: Candidate) -> List<Puff> {
  match trail {
    :clear => smoke.puffs
    :smoke => smoke.puffs + smoke.puffs_up_to(plane.tail(), color)
    :scrub => smoke.puffs.filter(puff => not puff.is_in_wash(plane.position))
  }
}

// New smoke has the leader's color, and nothing but the plane's trail and the wind touches the sky.
// So no puff is lost, unless it's scrubbed or blown out of the writing area.
pub spec fn is_smoke_exact(before: Flight, after: Flight, trail: Trail) -> Bool {
  puffs = trailed(before.smoke, after.plane, trail, before.count.leader())
  blown = puffs.map(puff => puff.drifted(after.village.wind, before.count.seconds_flown()))
  identical(after.smoke.puffs, blown.filter(puff => is_in_writing_area(puff.position)))
}

// A stroke lasts for as long as Smoke is held, so that two are never joined up.
pub spec fn is_stroke_exact(before: Flight, after: Flight, trail: Trail) -> Bool {
  if trail == :smoke {
    after.smoke.has_carried_on(before.smoke, after.plane.tail(), before.count.leader())
  } else {
    after.smoke.stroke_end is none
  }
}

// The crowd and its bulletins

// The crowd's reading is of the smoke as it is now.
pub spec fn is_read_afresh(flight: Flight) -> Bool {
  is_fair(flight.reading, flight.smoke.places(), flight.village)
}

// As each box comes, a bulletin says whether the crowd picks whoever led until then, at 40% or
// more.
pub spec fn are_bulletins_exact(before: Flight, after: Flight) -> Bool {
  if after.count.opened == before.count.opened { return after.bulletins == before.bulletins }
  leader = before.count.leader()
  is_right = after.reading.pick == leader and after.reading.matches[leader] >= 40
  is_read_afresh(after) and after.bulletins == before.bulletins + [is_right]
}

// The pay

pub spec fn cheer_for(reading: Reading, winner: Candidate) -> Int {
  percent = reading.matches[winner]
  if reading.pick == winner and percent >= 40 { 2 * percent } else { 0 }
}

// The pay slip has a row for each opened box, and there's no cheer until time is up.
pub spec fn is_in_step(fee: Fee, count: Count) -> Bool {
  fee.rows.size == count.opened
    and fee.latest_row().leader == count.leader()
    and is_scoop_timed(fee, count.ticks_flown)
    and (count.is_over() or fee.cheer == 0)
}

// An open scoop has what's left of the ten seconds after its box.
pub spec fn is_scoop_timed(fee: Fee, ticks_flown: Int) -> Bool {
  seconds_since_box = ticks_flown / ticks_per_second - 15 * (fee.rows.size - 1)
  fee.scoop_seconds_left == if fee.awaits_new_letter() { max(0, 10 - seconds_since_box) } else { 0 }
}

// Whether a tick, which ended with this count and this reading, was paid just what it earned.
pub spec fn is_paid_exactly(before: Fee, after: Fee, count: Count, reading: Reading) -> Bool {
  (box, row) = (before.rows.size - 1, before.latest_row())
  percent = reading.matches[row.leader]
  is_right = reading.pick == row.leader and percent >= 40
  has_second_ended = count.ticks_flown % ticks_per_second == 0
  is_in_time = count.ticks_flown <= (15 * box + 10) * ticks_per_second

  wages = if has_second_ended and is_right { percent / 10 } else { 0 }
  scoop = if wages > 0 and before.awaits_new_letter() and is_in_time { 50 } else { 0 }
  cheer = if count.is_over() and is_right { 2 * percent } else { 0 }

  after.rows.size > box
    and after.rows[..box] == before.rows[..box]
    and after.rows[box].leader == row.leader
    and after.rows[box].wages == row.wages + wages
    and after.rows[box].scoop == row.scoop + scoop
    and (every fresh in after.rows[box + 1..] { fresh.wages == 0 and fresh.scoop == 0 })
    and after.cheer == cheer
    and after.total() == before.total() + wages + scoop + cheer
    and after.latest_wages == (if has_second_ended { wages } else { before.latest_wages })
}
