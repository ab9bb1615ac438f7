// Where the map's squares appear on the canvas. The land fills the lower part of the picture and
// the islands keep to the sky above it, so that they never hide a field.
import ../rules/grid { columns, rows }

pub data Point { x: F64 = 0.0, y: F64 = 0.0 }
pub Point is vector

pub fn Point.new(x: F64, y: F64) -> Point { Point { x, y } }

// A level sheet of squares, seen in perspective from the south. All of these are in pixels:
// `middle` and `front` place the middle of its south edge, `unit` is a square's width there, and
// `depth` is how far up the canvas its north edge is.
pub data Plane {
  middle: F64,
  front: F64,
  unit: F64,
  depth: F64,
  // How much narrower each row looks than the one in front of it. It's 0 from straight above.
  foreshortening: F64 = 0.032,
}

fn Plane.shrinkage(self, y: F64) -> F64 { 1.0 / (1.0 + (F64(rows) - y) * @foreshortening) }

// The width in pixels of a square that's `y` rows from the north edge.
pub fn Plane.unit_at(self, y: F64) -> F64 { @unit * @shrinkage(y) }

// Turns a position in squares into one in pixels.
pub fn Plane.at(self, spot: Point) -> Point {
  Point {
    x: @middle + (spot.x - F64(columns) / 2.0) * @unit_at(spot.y),
    y: @front - @depth * (1.0 - spot.y / F64(rows)) * @shrinkage(spot.y) / @shrinkage(0.0),
  }
}

// The corners of a square, clockwise from its northwest one.
pub fn Plane.tile(self, corner: Point, inset: F64 = 0.0) -> List<Point> {
  (near, far) = (inset, 1.0 - inset)
  [Point(near, near), Point(far, near), Point(far, far), Point(near, far)].map(
    offset => @at(corner + offset)
  )
}

pub data Camera { width: F64, height: F64 }

// The land's share of a canvas that's this high fills the narrowest phone, and its coins can be
// read.
const readable_height = 328.0

pub fn Camera.ground(self) -> Plane {
  // On a shorter one the sky gives way, as far as the islands can spare it.
  room = readable_height.clamp(@height, @height * 1.12)
  unit = min(@width / (F64(columns) + 0.3), room * 0.118)
  Plane {
    middle: @width / 2.0,
    front: @height - unit * 0.3,
    unit,
    depth: min(room * 0.44, unit * 5.4),
  }
}

pub fn Camera.horizon(self) -> F64 { @ground().at(Point(0.0, -0.7)).y }

// The room that an island needs below its south edge, in squares. That's for its rocks, for its
// bobbing, and for a token in the top row.
const underside = 0.7

// The plane of the island at `rank`, out of `count`, whose middle is over the row `y`. It's
// straight above the land, but flatter, and it rises less as it goes north, so that five islands
// fit the sky. One that has a `reach` of more than two rows from its middle is flatter still.
pub fn Camera.aloft(self, rank: Int, count: Int, y: F64, reach: F64) -> Plane {
  ground = @ground()
  flat = Plane { ..ground, front: 0.0, depth: ground.depth * 0.52 * min(2.0 / reach, 1.0) }
  dip = ground.unit * 0.12

  // Even when it's as far south as it can go, all of it has to clear the land.
  southmost = F64(rows) - reach
  hang = (southmost - F64(rows) / 2.0) * dip - flat.at(Point(0.0, southmost)).y
  highest = ground.unit * 1.25
  lowest = ground.front - ground.depth - ground.unit * underside - hang
  gap = min((lowest - highest) / F64(max(count - 1, 1)), ground.unit * 1.5)
  level = (highest + lowest) / 2.0 + gap * (F64(rank) - F64(count - 1) / 2.0)
  middle = level + (y - F64(rows) / 2.0) * dip
  Plane { ..flat, front: middle - flat.at(Point(0.0, y)).y }
}
