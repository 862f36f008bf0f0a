// Colors, and the few shapes that every part of the picture is made from.
import browser
import math { tau }
import ../rules/grid { Vector }
import ./camera

pub type Pen = CanvasRenderingContext2D

// Each part runs from 0 to 255.
pub data Color { red: F64, green: F64, blue: F64 }
pub Color is vector

pub fn hex(code: Int) -> Color {
  Color { red: F64(code >> 16), green: F64((code >> 8) & 255), blue: F64(code & 255) }
}

// A share outside 0 to 1 gives the nearer of the two colors.
pub fn Color.mix(self, other: Color, share: F64) -> Color {
  self + (other - self) * share.clamp(0.0, 1.0)
}

pub fn Color.brightness(self) -> F64 { 0.3 * @red + 0.59 * @green + 0.11 * @blue }

pub fn Color.css(self, opacity: F64 = 1.0) -> Text {
  "rgba({@red.round()}, {@green.round()}, {@blue.round()}, {opacity})"
}

pub fn outline(pen: Pen, points: [Vector]) {
  pen.begin_path()
  for point in points { pen.line_to(point.x, point.y) }
}

pub fn line(pen: Pen, points: [Vector], color: Str, width: F64) {
  outline(pen, points)
  stroke(pen, color, width)
}

pub fn stroke(pen: Pen, color: Str, width: F64) {
  pen.stroke_style = color
  pen.line_width = width
  pen.stroke()
}

pub fn polygon(pen: Pen, points: [Vector], color: Str) {
  outline(pen, points)
  pen.close_path()
  pen.fill_style = color
  pen.fill()
}

// `squash` is the height as a share of the width.
pub fn oval(pen: Pen, center: Vector, radius: F64, color: Str, squash: F64 = 1.0) {
  pen.begin_path()
  pen.ellipse(center.x, center.y, radius, radius * squash, 0, 0, tau)
  pen.fill_style = color
  pen.fill()
}

// Wipes a canvas, and returns a pen that draws `sharpness` of its pixels for each one of the
// picture's.
pub fn fresh_pen(canvas: HTMLCanvasElement, sharpness: F64) -> Pen? {
  canvas.width = camera.width * sharpness
  canvas.height = camera.height * sharpness
  pen = try canvas.get_context("2d")
  pen.scale(sharpness, sharpness)
  pen.line_cap = :round
  pen.line_join = :round
  pen
}
