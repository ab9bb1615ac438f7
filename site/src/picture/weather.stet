// Clouds, gusts and fireworks, which are only for show.
import browser
import math { pi }
import ./brush { Pen, line, scatter, stamp }
import ./camera { Camera, Point }

const gust_seconds = 0.7

pub fn draw_clouds(pen: Pen, camera: Camera, seconds: F64) {
  unit = camera.ground().unit
  for cloud in 0..6 {
    size = unit * (0.6 + scatter(cloud, 1) * 0.7)
    travel = (F64(cloud) * 0.37 + seconds * size / 30_000.0).floor_mod(1.0)
    x = travel * (camera.width + unit * 3.0) - unit * 1.5
    y = camera.horizon() * (0.2 + 0.1 * F64(cloud))
    stamp(pen, Point(x, y), size, () => draw_cloud(pen))
  }
}

fn draw_cloud(pen: Pen) {
  pen.fill_style = "rgb(255 255 255 / 0.5)"
  pen.begin_path()
  pen.round_rect(-85, -24, 170, 24, 12)
  pen.round_rect(-58, -42, 60, 40, 20)
  pen.round_rect(-22, -56, 72, 54, 27)
  pen.fill()
}

// Streaks that cross the sky along `heading`, for a gust that began `age` seconds ago.
pub fn draw_gust(pen: Pen, camera: Camera, heading: Point, age: F64) {
  progress = age / gust_seconds
  if progress >= 1.0 { return }

  unit = camera.ground().unit
  pen.stroke_style = "rgb(255 255 255 / {(progress * pi).sin() * 0.8})"
  pen.line_cap = :round
  for streak in 0..22 {
    start = Point(scatter(streak, 3) * camera.width, scatter(streak, 4) * camera.horizon())
    stamp(pen, start, unit * (0.6 + scatter(streak, 5) * 0.6), () => {
      pen.rotate(heading.y.atan2(heading.x))
      pen.translate(progress * 220.0 - 110.0, 0)
      pen.line_width = 2.5
      pen.begin_path()
      pen.move_to(-70, 0)
      pen.bezier_curve_to(-40, -9, -20, 3, 10, 0)
      if streak % 3 == 0 { pen.arc(10, -9, 9, pi / 2.0, -pi, counterclockwise: true) }
      pen.stroke()
    })
  }
}

// A few seconds of fireworks, for a bill that was paid `age` seconds ago.
pub fn draw_fireworks(pen: Pen, camera: Camera, age: F64) {
  for rocket in 0..14 {
    progress = (age - F64(rocket) * 0.28) / 1.5
    if not (0.0 < progress < 1.0) { continue }
    x = camera.width * (0.1 + 0.8 * (F64(rocket) * 0.382 + 0.15).floor_mod(1.0))
    y = camera.horizon() * (0.2 + 0.45 * scatter(rocket, 9))
    color = ["#ffd23f", "#ff5d73", "#ffffff", "#a55cf0"][rocket % 4]
    stamp(pen, Point(x, y), camera.ground().unit, () => draw_burst(pen, color, progress))
  }
}

fn draw_burst(pen: Pen, color: Str, progress: F64) {
  spread = 1.0 - (1.0 - progress).powi(4)
  fall = 30.0 * progress * progress
  for spark in 0..30 {
    angle = F64(spark * 12).to_radians()
    tip = Point(angle.cos(), angle.sin()) * spread * (95.0 - 24.0 * F64(spark % 3))
    line(
      pen,
      color,
      5.0 * (1.0 - progress),
      tip * 0.85 + Point(0, fall * 0.8),
      tip + Point(0, fall),
    )
  }
}
