// The few strokes that every picture is made of.
import browser
import math { tau }
import ../rules/grid { Square }
import ./camera { Plane, Point }

pub type Pen = CanvasRenderingContext2D

pub fn corner_of(square: Square) -> Point { Point(F64(square.x), F64(square.y)) }

// A number from 0 to 1 that looks random, but is the same in every frame.
pub fn scatter(index: Int, salt: Int) -> F64 {
  ((F64(index) * 12.9898 + F64(salt) * 78.233).sin() * 43758.5453).floor_mod(1.0)
}

pub fn trace_shape(pen: Pen, points: [Point]) {
  for i, point in points {
    if i == 0 { pen.move_to(point.x, point.y) } else { pen.line_to(point.x, point.y) }
  }

  pen.close_path()
}

pub fn polygon(pen: Pen, color: Str, points: [Point]) {
  pen.fill_style = color
  pen.begin_path()
  trace_shape(pen, points)
  pen.fill()
}

pub fn oval(pen: Pen, color: Str, x: F64, y: F64, across: F64, down: F64) {
  pen.fill_style = color
  pen.begin_path()
  pen.ellipse(x, y, across, down, 0, 0, tau)
  pen.fill()
}

pub fn disc(pen: Pen, color: Str, x: F64, y: F64, radius: F64) {
  oval(pen, color, x, y, radius, radius)
}

pub fn block(pen: Pen, color: Str, x: F64, y: F64, width: F64, height: F64) {
  pen.fill_style = color
  pen.fill_rect(x, y, width, height)
}

// A triangle that stands on the middle of its base.
pub fn spire(pen: Pen, color: Str, x: F64, y: F64, width: F64, height: F64) {
  polygon(pen, color, [Point(x - width / 2.0, y), Point(x, y - height), Point(x + width / 2.0, y)])
}

pub fn line(pen: Pen, color: Str, width: F64, from: Point, to: Point) {
  pen.stroke_style = color
  pen.line_width = width
  pen.line_cap = :round
  pen.begin_path()
  pen.move_to(from.x, from.y)
  pen.line_to(to.x, to.y)
  pen.stroke()
}

// Runs `draw` with the origin at `at`, and scaled so that 100 of its units are `size` pixels.
pub fn stamp(pen: Pen, at: Point, size: F64, draw: fn()) {
  pen.save()
  pen.translate(at.x, at.y)
  pen.scale(size / 100.0, size / 100.0)
  draw()
  pen.restore()
}

// Stamps something that stands at `spot`, where a square is 100 units wide.
pub fn stand(pen: Pen, plane: Plane, spot: Point, draw: fn()) {
  stamp(pen, plane.at(spot), plane.unit_at(spot.y), draw)
}
