// The crowd, whose placards show the letter that it's reading, and the van that brings the boxes.
import browser
import ../rules/count { Count }
import ../rules/flight { Flight }
import ../rules/villages { Mascot }
import ./backdrop { street_level }
import ./shapes {
  Pen, block, count_to_side, cream, disc, ink, lettering, line, oval, placed, polygon, scatter,
  scatter_among,
}

const elbow_room = 31.0
const coat_colors: List<Str> = ["#d9594c", "#f0b455", "#3f6fb0", "#8a5fa8", "#f3e7d0", "#2d3357"]
const skin_colors: List<Str> = ["#f6c9a0", "#e0a878", "#b97c50", "#84533a"]
const hair_colors: List<Str> = ["#2b2024", "#6b4433", "#d9a441", "#d8d8dc", "#a8482a"]

// How far the van goes in a tick.
const van_speed = 2.6

pub fn draw_crowd(pen: Pen, flight: Flight, side: F64, seconds: F64) {
  pick = flight.crowds_pick()
  is_cheering = flight.is_over() and pick is not none
  (tempo, hop) = if is_cheering { (6.0, 10.0) } else { (1.2, 1.5) }
  places = count_to_side(side, elbow_room)
  for row in 0..2 {
    for place in -places..=places {
      number = place * 2 + row
      x = (F64(place) + F64(row) * 0.5 + scatter(number, 1) * 0.4) * elbow_room
      beat = (seconds * tempo + F64(number * number)).sin().abs()
      y = 572.0 + F64(row) * 24.0 + 6.0 * scatter(number, 2) - beat * hop
      placed(pen, x, y, () => {
        if row == 0 and place.floor_mod(6) == 3 { draw_placard(pen, pick) }
        draw_villager(pen, number, is_cheering)
      })
    }
  }
}

fn draw_villager(pen: Pen, number: Int, is_cheering: Bool) {
  skin = scatter_among(skin_colors, number, 4)
  if is_cheering {
    line(pen, skin, 4.0, [(-15.0, -36.0), (-7.0, -17.0), (7.0, -17.0), (15.0, -36.0)])
  }

  oval(pen, scatter_among(coat_colors, number, 3), 0.0, -5.0, 11.0, 19.0)
  disc(pen, skin, 0.0, -28.0, 7.5)
  disc(pen, scatter_among(hair_colors, number, 5), F64(number).sign() * 1.8, -29.5, 7.2)
}

fn draw_placard(pen: Pen, pick: Mascot?) {
  line(pen, "#6b4433", 2.5, [(14.0, -10.0), (14.0, -40.0)])
  block(pen, ink, -4.5, -71.5, 37.0, 35.0)
  block(pen, pick?.color else cream, -3.0, -70.0, 34.0, 32.0)
  lettering(pen, ink, 26, pick?.initial else "?", 14.0, -45.0)
}

// The van reaches the hall's door just as its box is opened.
pub fn draw_van(pen: Pen, count: Count) {
  ticks = count.ticks_to_next_box() else return
  placed(pen, -F64(ticks) * van_speed, street_level + 5.0, () => {
    pen.global_alpha = min(1.0, F64(ticks) / 12.0)
    block(pen, ink, -22.0, -48.0, 26.0, 20.0)
    lettering(pen, cream, 20, "×", -9.0, -31.0)
    polygon(pen, "#e8402f", [
      (-30.0, -4.0), (-30.0, -29.0), (14.0, -29.0), (21.0, -17.0), (31.0, -14.0), (31.0, -4.0),
    ])
    polygon(pen, cream, [(3.0, -26.0), (12.0, -26.0), (17.0, -17.0), (3.0, -17.0)])
    for x in [-17.0, 18.0] {
      disc(pen, ink, x, -3.0, 6.5)
      disc(pen, cream, x, -3.0, 2.2)
    }
  })
}
