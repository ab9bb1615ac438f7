// Clouds and gusts, which are only for show.
import browser
import math { pi }
import ./brush { Pen, scatter, stamp }
import ./camera { Camera, Point }

const gust_seconds = 0.7

pub fn draw_clouds(pen: Pen, camera: Camera, seconds: F64) {
  unit = camera.ground().unit
  for cloud in 0..6 {
    size = unit * (0.6 + scatter(cloud, 1) * 0.7)
    travel = (F64(cloud) * 0.37 + seconds * size / 30_000.0).floor_mod(1.0)
    x = travel * (camera.width + unit * 3.0) - unit * 1.5
    y = camera.horizon() * (0.2 + 0.1 * F64(cloud))
    stamp(pen, Point(x, y), size, () => draw_cloud(pen))
  }
}

fn draw_cloud(pen: Pen) {
  pen.fill_style = "rgb(255 255 255 / 0.5)"
  pen.begin_path()
  pen.round_rect(-85, -24, 170, 24, 12)
  pen.round_rect(-58, -42, 60, 40, 20)
  pen.round_rect(-22, -56, 72, 54, 27)
  pen.fill()
}

// Streaks that cross the sky along `heading`, for a gust that began `age` seconds ago.
pub fn draw_gust(pen: Pen, camera: Camera, heading: Point, age: F64) {
  progress = age / gust_seconds
  if progress >= 1.0 { return }

  unit = camera.ground().unit
  pen.stroke_style = "rgb(255 255 255 / {(progress * pi).sin() * 0.8})"
  pen.line_cap = :round
  for streak in 0..22 {
    start = Point(scatter(streak, 3) * camera.width, scatter(streak, 4) * camera.horizon())
    stamp(pen, start, unit * (0.6 + scatter(streak, 5) * 0.6), () => {
      pen.rotate(heading.y.atan2(heading.x))
      pen.translate(progress * 220.0 - 110.0, 0)
      pen.line_width = 2.5
      pen.begin_path()
      pen.move_to(-70, 0)
      pen.bezier_curve_to(-40, -9, -20, 3, 10, 0)
      if streak % 3 == 0 { pen.arc(10, -9, 9, pi / 2.0, -pi, counterclockwise: true) }
      pen.stroke()
    })
  }
}
