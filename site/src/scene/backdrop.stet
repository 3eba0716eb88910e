// The sky, the clouds and the hills, in each village's own light.
import browser
import ../rules/villages { Village }
import ./camera { Camera, scene_bottom }
import ./shapes { Pen, block, count_to_side, disc, polygon, scatter }

pub const street_level = 505.0

// Every sky is dark overhead, so that the smoke stands out against it.
table Light | zenith: Str | midway: Str | horizon: Str | far_hills: Str | near_hills: Str
    | grass: Str {
  noon   | "#123c85" | "#2f74bd" | "#cfe8e4" | "#86b8a6" | "#5d9f6e" | "#3f8552"
  sunset | "#221f5c" | "#56479a" | "#ffb27c" | "#a06f8c" | "#5c6470" | "#3c5a4e"
  squall | "#10283f" | "#2a5a73" | "#e3dcae" | "#6f9493" | "#47756b" | "#315a4f"
}

table light_over(village: Village) -> Light {
  :puddle  => :noon
  :bramble => :sunset
  :bluster => :squall
}

pub fn draw_backdrop(pen: Pen, camera: Camera, village: Village, seconds: F64) {
  (light, side) = (light_over(village), camera.side())
  draw_sky(pen, camera, light)
  for radius in [150.0, 105.0, 70.0] { disc(pen, "#fff3c418", 330.0, 380.0, radius) }
  disc(pen, "#fff3c4", 330.0, 380.0, 42.0)
  for number in 0..14 { draw_cloud(pen, number, village.wind * seconds) }
  draw_hills(pen, light.far_hills, side, 420.0, 190.0)
  draw_hills(pen, light.near_hills, side, 462.0, -130.0)
  block(pen, light.grass, -side, street_level, side * 2.0, scene_bottom - street_level)
  block(pen, "#d9c399", -side, street_level, side * 2.0, 14.0)
}

fn draw_sky(pen: Pen, camera: Camera, light: Light) {
  sky = pen.create_linear_gradient(0, -370, 0, 440)
  sky.add_color_stop(0, light.zenith)
  sky.add_color_stop(0.68, light.midway)
  sky.add_color_stop(1, light.horizon)
  pen.fill_style = sky
  pen.fill_rect(-camera.side(), camera.top(), camera.side() * 2.0, scene_bottom - camera.top())
}

// The clouds show which way the wind is blowing, and how hard.
fn draw_cloud(pen: Pen, number: Int, drift: F64) {
  size = 0.6 + scatter(number, 1)
  x = (F64(number) * 1070.0 + drift * 12.0 * size).floor_mod(3000.0) - 1600.0
  y = 330.0 - F64(number) * 52.0
  pen.fill_style = if number < 3 { "#ffffff38" } else { "#ffffff10" }
  pen.begin_path()
  pen.round_rect(x, y, 210.0 * size, 30.0 * size, 15.0 * size)
  pen.round_rect(x + 36.0 * size, y - 22.0 * size, 80.0 * size, 52.0 * size, 26.0 * size)
  pen.round_rect(x + 84.0 * size, y - 40.0 * size, 76.0 * size, 70.0 * size, 35.0 * size)
  pen.fill()
}

fn draw_hills(pen: Pen, color: Str, side: F64, level: F64, span: F64) {
  var skyline: List<(F64, F64)> = [(side, scene_bottom), (-side, scene_bottom)]
  steps = count_to_side(side, 24.0)
  for step in -steps..=steps {
    x = F64(step) * 24.0
    skyline.push((x, level + 20.0 * (x / span + 0.6).sin() + 8.0 * (x / span * 2.3).sin()))
  }

  polygon(pen, color, skyline)
}
