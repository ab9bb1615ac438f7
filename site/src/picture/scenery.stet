// The sky, the mountains and the forest around the map.
import browser
import ../rules/grid { columns }
import ./brush { Pen, block, oval, polygon, scatter, spire, stand }
import ./camera { Camera, Point }

pub fn draw(pen: Pen, camera: Camera) {
  draw_sky(pen, camera)
  draw_ridge(pen, camera, "#c3d5e0", 1.15, 1)
  draw_ridge(pen, camera, "#a6c5cd", 0.7, 2)
  draw_ridge(pen, camera, "#8db8a8", 0.3, 3)
  draw_forest(pen, camera)
}

fn draw_sky(pen: Pen, camera: Camera) {
  sky = pen.create_linear_gradient(0, 0, 0, camera.horizon())
  sky.add_color_stop(0, "#4f9fdc")
  sky.add_color_stop(0.6, "#a5d6ee")
  sky.add_color_stop(1, "#fdeed0")
  pen.fill_style = sky
  pen.fill_rect(0, 0, camera.width, camera.height)

  (x, y) = (camera.width / 2.0, camera.height * -0.03)
  sun = pen.create_radial_gradient(x, y, 0, x, y, camera.height * 0.5)
  sun.add_color_stop(0.15, "#fffdf0")
  sun.add_color_stop(0.17, "rgb(255 243 196 / 0.8)")
  sun.add_color_stop(0.45, "rgb(255 243 206 / 0.28)")
  sun.add_color_stop(1, "rgb(255 243 206 / 0)")
  pen.fill_style = sun
  pen.fill_rect(0, 0, camera.width, camera.height)
}

fn draw_ridge(pen: Pen, camera: Camera, color: Str, height: F64, salt: Int) {
  (unit, base) = (camera.ground().unit, camera.horizon() + 1.0)
  var outline: List<Point> = [Point(camera.width, base), Point(0.0, base)]
  for step in 0..=120 {
    x = camera.width * F64(step) / 120.0
    along = x / unit + F64(salt) * 2.3
    rise = 0.9 - 0.45 * (along * 0.8).sin().abs() - 0.2 * (along * 2.1).sin().abs()
    outline.push(Point(x, base - unit * height * rise))
  }

  polygon(pen, color, outline)
}

fn draw_forest(pen: Pen, camera: Camera) {
  floor = pen.create_linear_gradient(0, camera.horizon(), 0, camera.height)
  floor.add_color_stop(0, "#7fae8e")
  floor.add_color_stop(1, "#35684a")
  pen.fill_style = floor
  pen.fill_rect(0, camera.horizon(), camera.width, camera.height)

  // The trees go from the back to the front, on alternate sides of the map.
  for tree in 0..260 {
    y = -0.5 + F64(tree) * 0.032
    distance = 0.45 + scatter(tree, 1) * 6.0
    x = if tree % 2 == 0 { -distance } else { F64(columns) + distance }
    lightness = 44.0 - y * 2.4 + scatter(tree, 2) * 6.0
    stand(pen, camera.ground(), Point(x, y), () => pine(pen, lightness))
  }
}

pub fn pine(pen: Pen, lightness: F64) {
  oval(pen, "rgb(10 40 30 / 0.2)", 0, 0, 15, 5)
  block(pen, "#5b4636", -2, -8, 4, 8)
  spire(pen, "hsl(158 30% {lightness}%)", 0, -6, 30, 26)
  spire(pen, "hsl(152 32% {lightness + 5.0}%)", 0, -19, 22, 25)
}
