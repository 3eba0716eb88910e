import ./autopilot { Autopilot }
import ./crowd { read_sky }
import ./flight { Controls, Flight }
import ./sample_flights { flown, landed, straight_line }
import ./villages { Village }

const cow: Candidate = 0
const owl: Candidate = 1
const goose: Candidate = 2

fn picking(pick: Candidate, percent: Int) -> Reading {
  var matches = [0; 4]
  matches[pick] = percent
  Reading { matches, pick }
}

// The fee after some seconds, given who leads after each box and what's read as each second ends.
fn fee_after(seconds: Int, leaders: [Candidate], reading_at: fn(Int) -> Reading) -> Fee {
  var fee = Fee(leaders[0])
  for second in 1..=seconds {
    fee.pay_second(reading_at(second))
    if second % 15 == 0 and second <= 60 { fee.open_box(leaders[second / 15]) }
  }

  fee
}

test "the tenth second after a box wins its scoop, and the eleventh doesn't" {
  var fee = fee_after(90, [cow, cow, owl, owl, goose], second => match second {
    1..=10 => Reading {}
    11..=39 => picking(cow, 85)
    40..=70 => picking(owl, 79)
    else => picking(goose, 90)
  })

  fee.pay_cheer(picking(goose, 90))
  expect fee.rows.map(row => row.wages) == [40, 120, 42, 105, 180]
  expect fee.rows.map(row => row.scoop) == [0, 0, 50, 0, 0]
  expect fee.cheer == 180 and fee.total() == 717
}

fn with_an_early_o(seconds: Int) -> Fee {
  fee_after(seconds, [cow, cow, owl, owl, cow], second => {
    if 29 <= second <= 32 { picking(owl, 70) } else { Reading {} }
  })
}

test "the next leader's letter pays nothing until its box is in, and then scoops once" {
  expect [29, 30, 31, 32].map(seconds => with_an_early_o(seconds).total()) == [0, 0, 57, 64]
  expect [30, 31, 32, 33].map(seconds => with_an_early_o(seconds).latest_wages) == [0, 7, 7, 0]
}

test "only a box that changes the leader offers a scoop, even if that's back to an earlier one" {
  expect [0, 15, 30, 31, 45, 60, 69, 70].map(seconds => with_an_early_o(seconds).scoop_seconds_left)
    == [0, 0, 10, 0, 0, 10, 1, 0]
}

test "a match of 40% is paid, and neither a guess nor the wrong letter is" {
  (reading, coins) = each((picking(cow, 40), 84), (picking(cow, 39), 0), (picking(owl, 100), 0))
  var fee = Fee(cow)
  fee.pay_second(reading)
  fee.pay_cheer(reading)
  expect fee.total() == coins
}

test "a straight line earns 56 in Bluster Head when Hen leads" {
  flight = straight_line(:bluster, 1)
  expect flight.mascot(flight.fee.rows[0].leader) == :hen
  expect flight.fee.rows.map(row => row.wages) == [44, 12, 0, 0, 0] and flight.fee.total() == 56
}

test "a straight line earns nothing in Little Puddle, even as a lucky guess" {
  flights = List.filled_by(9, seed => straight_line(:puddle, seed))
  expect flights.all(flight => flight.fee.total() == 0)
  expect flights.any(flight => flight.crowds_pick() == flight.leader())
}

test "once time is up, the fee doesn't move" {
  var flight = flown(:puddle, 2)
  fee = flight.fee
  for _ in 0..120 { flight.tick(Controls { trail: :smoke }) }
  expect fee.latest_wages > 0 and fee.cheer > 0 and flight.fee == fee
}

// A plain model of "The fee" in README.md. It has the leader after each box, the reading at the end
// of each second that was flown, and a reading of the smoke as it was left. It gives each box's
// wages and scoop, and then the cheer.
fn modeled(leaders: [Candidate], readings: [Reading], as_left: Reading) -> (List<Row>, Int) {
  var rows = List<Row>()
  for box, leader in leaders {
    own_seconds = readings[box * 15..if box == 4 { readings.size } else { box * 15 + 15 }]
    pay = own_seconds.map(reading => match_that_counts(reading, leader) / 10)
    is_scoop = box > 0 and leaders[box - 1] != leader and pay[..min(10, pay.size)].sum() > 0
    rows.push(Row { leader, wages: pay.sum(), scoop: if is_scoop { 50 } else { 0 } })
  }

  (rows, 2 * match_that_counts(as_left, leaders[4]))
}

fn match_that_counts(reading: Reading, leader: Candidate) -> Int {
  if reading.pick == leader and reading.matches[leader] >= 40 { reading.matches[leader] } else { 0 }
}

test "whole flights are paid as a plain model says" {
  set_time_limit(2m)
  var flight = Flight(each(Village.all), each(0..4)), pilot = Autopilot()
  var leaders: List<Candidate> = [flight.count.leader()], readings = List<Reading>()
  while not flight.is_over() {
    for _ in 0..60 { flight.tick(pilot.controls(flight)) }
    readings.push(flight.reading)
    if flight.count.opened > leaders.size { leaders.push(flight.count.leader()) }
  }

  expect flight.fee.total() > 0
  expect (flight.fee.rows, flight.fee.cheer)
    == modeled(leaders, readings, readings[readings.size - 1])
}

test "a flight is paid as the model says, whenever after the last box it's landed" {
  set_time_limit(2m)
  var flight = Flight(each(Village.all), each(0..2)), pilot = Autopilot()
  var leaders: List<Candidate> = [flight.count.leader()], readings = List<Reading>()
  while not flight.is_over() {
    // Steps of 23 ticks fall all through a second.
    if leaders.size == 5 and flight.count.ticks_flown % 23 == 0 {
      fee = landed(flight).fee
      as_left = read_sky(flight.smoke.places(), flight.village)
      expect (fee.rows, fee.cheer) == modeled(leaders, readings, as_left)
    }

    flight.tick(pilot.controls(flight))
    if flight.count.ticks_flown % 60 == 0 { readings.push(flight.reading) }
    if flight.count.opened > leaders.size { leaders.push(flight.count.leader()) }
  }
}
