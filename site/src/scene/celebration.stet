// Confetti and balloons for whoever the crowd thinks has won, and coins for the pilot.
import browser
import ../rules/fee { scoop_coins }
import ../rules/villages { Mascot }
import ./camera { Camera, scene_bottom }
import ./shapes { Pen, block, cream, disc, line, oval, placed, polygon, scatter }

pub type Faces = Map<Mascot, HTMLImageElement>

pub fn load_faces() -> Faces {
  Map.of(Mascot.all, mascot => {
    face = document.create_element("img")
    face.src = "/mascots/{mascot.name}.svg"
    (mascot, face)
  })
}

// `seconds` counts from the moment that the cheering began.
pub fn draw_balloons(pen: Pen, faces: Faces, mascot: Mascot, seconds: F64) {
  height = 290.0 + 400.0 * (-seconds).exp()
  for anchor in [-310.0, 310.0] {
    (x, y) =
      (anchor + 12.0 * (seconds + anchor).sin(), height + 6.0 * (seconds * 1.3 + anchor).cos())
    line(pen, cream, 1.5, [(anchor, scene_bottom), (x, y)])
    placed(pen, x, y, () => {
      polygon(pen, mascot.color, [(0.0, 58.0), (-9.0, 78.0), (9.0, 78.0)])
      disc(pen, mascot.color, 0.0, 0.0, 66.0)
      if faces[mascot].natural_width > 0 { pen.draw_image(faces[mascot], -54, -54, 108, 108) }
    })
  }
}

pub fn draw_confetti(pen: Pen, camera: Camera, mascot: Mascot, seconds: F64) {
  for piece in 0..160 {
    throws = (seconds - 3.0 * scatter(piece, 1)) / 4.0
    if throws < 0.0 { continue }

    // Each piece is thrown up quickly, flutters down, and is thrown again.
    progress = throws.floor_mod(1.0).sqrt()
    height = 4.0 * progress * (1.0 - progress) * (120.0 + 260.0 * scatter(piece, 2))
    spin = seconds * 5.0 + F64(piece)
    x = (scatter(piece, 3) * 2.0 - 1.0) * camera.side() + 10.0 * (spin / 2.0).sin()
    placed(pen, x, scene_bottom - height, () => {
      pen.rotate(spin)
      block(
        pen,
        if piece % 3 == 0 { cream } else { mascot.color },
        -5.0,
        -2.0,
        10.0,
        6.0 * spin.cos(),
      )
    })
  }
}

// The crowd tosses these for a scoop, `seconds` ago. None goes as high as the writing area.
pub fn draw_coins(pen: Pen, seconds: F64) {
  for coin in 0..scoop_coins {
    progress = (seconds - 0.7 * scatter(coin, 1)) / 1.5
    if not (0.0 < progress < 1.0) { continue }

    height = 4.0 * progress * (1.0 - progress) * (150.0 + 120.0 * scatter(coin, 2))
    x = (scatter(coin, 3) * 2.0 - 1.0) * (260.0 + 120.0 * progress)
    face = 0.3 + 0.7 * (seconds * 7.0 + F64(coin)).cos().abs()
    oval(pen, "#a86a00", x, scene_bottom - height, 15.0 * face, 15.0)
    oval(pen, "#ffc93c", x, scene_bottom - height, 12.0 * face, 12.0)
  }
}
