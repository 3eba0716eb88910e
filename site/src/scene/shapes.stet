// The plain shapes that the whole scene is made of.
import browser
import math { tau }

pub type Pen = CanvasRenderingContext2D

pub const ink = "#232544"
pub const cream = "#fff6e3"

pub fn disc(pen: Pen, color: Str, x: F64, y: F64, radius: F64) {
  oval(pen, color, x, y, radius, radius)
}

pub fn oval(pen: Pen, color: Str, x: F64, y: F64, across: F64, down: F64) {
  pen.fill_style = color
  pen.begin_path()
  pen.ellipse(x, y, across, down, 0, 0, tau)
  pen.fill()
}

pub fn block(pen: Pen, color: Str, x: F64, y: F64, width: F64, height: F64) {
  pen.fill_style = color
  pen.fill_rect(x, y, width, height)
}

pub fn polygon(pen: Pen, color: Str, corners: [(F64, F64)]) {
  pen.fill_style = color
  trace_path(pen, corners)
  pen.fill()
}

pub fn line(pen: Pen, color: Str, width: F64, corners: [(F64, F64)]) {
  pen.stroke_style = color
  pen.line_width = width
  trace_path(pen, corners)
  pen.stroke()
}

pub fn ring(pen: Pen, color: Str, width: F64, x: F64, y: F64, radius: F64) {
  pen.stroke_style = color
  pen.line_width = width
  pen.begin_path()
  pen.arc(x, y, radius, 0, tau)
  pen.stroke()
}

pub fn lettering(pen: Pen, color: Str, size: Int, words: Str, x: F64, y: F64) {
  pen.fill_style = color
  pen.font = "bold {size}px Georgia, serif"
  pen.text_align = :center
  pen.fill_text(words, x, y)
}

// Draws something about its own origin, and then puts the pen back as it was.
pub fn placed(pen: Pen, x: F64, y: F64, draw: fn()) {
  pen.save()
  pen.translate(x, y)
  draw()
  pen.restore()
}

// A number from 0 to 1 that looks random, but is the same in every frame.
pub fn scatter(number: Int, salt: Int) -> F64 {
  ((F64(number) * 12.9898 + F64(salt) * 78.233).sin() * 43758.5453).floor_mod(1.0)
}

pub fn scatter_among(colors: [Str], number: Int, salt: Int) -> Text {
  colors[(scatter(number, salt) * F64(colors.size)).floor().to_int_clamped(0, colors.size - 1)]
}

// How many things, at this spacing, it takes to reach from the middle to beyond the side.
pub fn count_to_side(side: F64, spacing: F64) -> Int {
  (side / spacing).ceil().to_int_clamped(0, 200) + 1
}

fn trace_path(pen: Pen, corners: [(F64, F64)]) {
  pen.begin_path()
  for (x, y) in corners { pen.line_to(x, y) }
}
