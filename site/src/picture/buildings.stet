// What stands on the islands. Each is drawn with its foot at the origin, on a square 100 units
// wide.
import browser
import math { tau }
import ./brush { Pen, block, disc, line, oval, polygon, spire, stamp }
import ./camera { Point }
import ./crops { apple_tree }
import ./figure { Estate }
import ./scenery { pine }

const plaster = "#fbf1dc"
const dim_plaster = "#dfcfb4"
const timber = "#5d4330"

pub fn landmark(pen: Pen, estate: Estate, seconds: F64) {
  oval(pen, "rgb(20 50 30 / 0.2)", 0, 0, 32, 6)
  match estate {
    :castle => castle(pen, estate.color)
    :village => village(pen)
    :observatory => observatory(pen)
    :mill => mill(pen, estate.color, seconds)
    :beacon => beacon(pen, estate.color, seconds)
    :crag => boulders(pen)
  }
}

pub fn garden(pen: Pen, roof: Str, has_cottage: Bool = false) {
  stamp(pen, Point(-22, -3), 80, () => pine(pen, 34))
  stamp(pen, Point(24, 2), 120, () => apple_tree(pen))
  stamp(pen, Point(-2, 3), 90, () => if has_cottage { cottage(pen, roof) } else { pine(pen, 38) })
}

fn tower(pen: Pen, roof: Str, x: F64, width: F64, height: F64) {
  block(pen, plaster, x - width / 2.0, -height, width, height)
  block(pen, dim_plaster, x + width * 0.2, -height, width * 0.3, height)
  block(pen, timber, x - 2.0, 5.0 - height, 3, 6)
  spire(pen, roof, x, -height, width + 6.0, width * 1.2)
}

fn castle(pen: Pen, roof: Str) {
  tower(pen, roof, 0, 20, 42)
  block(pen, dim_plaster, -24, -17, 48, 17)
  for merlon in 0..5 { block(pen, dim_plaster, F64(merlon * 8 - 18), -21, 4.5, 5) }
  tower(pen, roof, -25, 14, 27)
  tower(pen, roof, 25, 14, 27)
  disc(pen, timber, 0, -8, 5)
  block(pen, timber, -5, -8, 10, 8)
}

fn village(pen: Pen) {
  tower(pen, "#1fae9f", 0, 14, 34)
  stamp(pen, Point(-20, 1), 100, () => cottage(pen, "#2cc7b5"))
  stamp(pen, Point(19, 3), 100, () => cottage(pen, "#2cc7b5"))
}

fn cottage(pen: Pen, roof: Str) {
  block(pen, plaster, -12, -13, 24, 13)
  block(pen, timber, -7, -8, 5, 8)
  block(pen, "#e9a93a", 3, -9, 5, 4)
  polygon(pen, roof, [Point(-15, -12), Point(-9, -24), Point(9, -24), Point(15, -12)])
}

fn observatory(pen: Pen) {
  line(pen, "#c99a35", 6, Point(0, -30), Point(22, -47))
  disc(pen, "#a873e6", 0, -24, 18)
  block(pen, plaster, -19, -24, 38, 24)
  block(pen, dim_plaster, 9, -24, 10, 24)
  block(pen, "#7d4fba", -21, -26, 42, 3)
  block(pen, timber, -6, -12, 8, 12)
}

fn mill(pen: Pen, roof: Str, seconds: F64) {
  tower(pen, roof, 0, 20, 28)
  stamp(pen, Point(0, -31), 100, () => {
    pen.rotate(seconds * 0.8)
    for _ in 0..4 {
      pen.rotate(tau / 4.0)
      block(pen, "#fffaf0", 7, 0, 19, 7)
      line(pen, timber, 1.8, Point(0, 0), Point(26, 0))
    }
  })
}

fn beacon(pen: Pen, roof: Str, seconds: F64) {
  disc(pen, "rgb(255 244 180 / 0.5)", 0, -38, 15.0 + 2.0 * (seconds * 2.0).sin())
  tower(pen, roof, 0, 15, 43)
  for stripe in [-12.0, -27.0] { block(pen, "#7da82c", -7.5, stripe, 15, 6) }
  block(pen, "#ffd84d", -6, -42, 12, 9)
}

fn boulders(pen: Pen) {
  polygon(pen, "#8a91a3", [Point(-22, 0), Point(-12, -26), Point(-1, -31), Point(12, 0)])
  polygon(pen, "#6d7488", [Point(-3, 0), Point(-1, -31), Point(12, 0)])
  spire(pen, "#7c8396", 16, 2, 22, 15)
}

// A sunlit sail is full, and a shaded one hangs slack and dark.
pub fn sail(pen: Pen, color: Str, is_sunlit: Bool, seconds: F64) {
  flutter = if is_sunlit { (seconds * 3.0).sin() * 2.0 } else { 0.0 }
  belly = if is_sunlit { 15.0 + flutter } else { 0.0 }
  oval(pen, "rgb(20 50 30 / 0.25)", 0, 0, 12, 3.5)
  line(pen, timber, 3.5, Point(0, 0), Point(0, -72))
  if is_sunlit {
    pen.shadow_color = "#fff2b0"
    pen.shadow_blur = 16
  }

  cloth(pen, "#fffdf4", 23, belly)
  pen.shadow_blur = 0
  cloth(pen, color, 8, belly)
  if not is_sunlit { cloth(pen, "rgb(22 27 66 / 0.62)", 23, belly) }
  for y in [-61.0, -15.0] { line(pen, timber, 2.5, Point(-25, y), Point(25, y)) }

  tip = if is_sunlit { Point(19, flutter - 70.0) } else { Point(7, -62) }
  polygon(pen, color, [Point(1, -74), tip, Point(1, -65)])
}

fn cloth(pen: Pen, color: Str, half_width: F64, belly: F64) {
  waist = if belly == 0.0 { half_width * 0.55 } else { half_width }
  pen.fill_style = color
  pen.begin_path()
  pen.move_to(-half_width, -61)
  pen.line_to(half_width, -61)
  pen.quadratic_curve_to(belly + waist, -38, half_width, -15)
  pen.line_to(-half_width, -15)
  pen.quadratic_curve_to(belly * 0.6 - waist, -38, -half_width, -61)
  pen.fill()
}
