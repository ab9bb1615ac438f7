// Where the map's squares appear on the canvas. The land fills the lower part of the picture and
// the islands keep to the sky above it, so that they never hide a field.
import ../rules/grid { columns, rows }
import ./clearance { underside }

pub data Point { x: F64 = 0.0, y: F64 = 0.0 }
pub Point is vector

pub fn Point.new(x: F64, y: F64) -> Point { Point { x, y } }

// A level sheet of squares, seen in perspective from the south. All of these are in pixels:
// `middle` and `front` place the middle of its south edge, `unit` is a square's width there, and
// `depth` is how far up the canvas its north edge is.
pub data Plane {
  middle: F64,
  front: F64,
  unit: F64,
  depth: F64,
  // How much narrower each row looks than the one in front of it. It's 0 from straight above.
  foreshortening: F64 = 0.032,
}

fn Plane.shrinkage(self, y: F64) -> F64 { 1.0 / (1.0 + (F64(rows) - y) * @foreshortening) }

// The width in pixels of a square that's `y` rows from the north edge.
pub fn Plane.unit_at(self, y: F64) -> F64 { @unit * @shrinkage(y) }

// Turns a position in squares into one in pixels.
pub fn Plane.at(self, spot: Point) -> Point {
  Point {
    x: @middle + (spot.x - F64(columns) / 2.0) * @unit_at(spot.y),
    y: @front - @depth * (1.0 - spot.y / F64(rows)) * @shrinkage(spot.y) / @shrinkage(0.0),
  }
}

// The corners of a square, clockwise from its northwest one.
pub fn Plane.tile(self, corner: Point, inset: F64 = 0.0) -> List<Point> {
  (near, far) = (inset, 1.0 - inset)
  [Point(near, near), Point(far, near), Point(far, far), Point(near, far)].map(
    offset => @at(corner + offset)
  )
}

pub data Camera { width: F64, height: F64 }

// The land's share of a canvas that's this many pixels high fills the narrowest phone, and its
// coins can be read.
const readable_height = 328.0

// On a shorter canvas the sky gives way, and the land is sized as if it were up to this many times
// as high. That's as much as the islands can spare.
const most_stretch = 1.12

// The most of that height that goes to one square's width, and to the land's whole depth.
const square_share = 0.118
const land_share = 0.44

// The rest are in squares. The land has a margin at its two sides together, and another below it.
const side_margins = 0.3
const front_margin = 0.3

// On a tall canvas it stops at this depth, so that it still looks as if it lies flat.
const deepest_land = 5.4

// How far north of the map the forest meets the mountains.
const horizon_distance = 0.7

pub fn Camera.ground(self) -> Plane {
  room = readable_height.clamp(@height, @height * most_stretch)
  unit = min(@width / (F64(columns) + side_margins), room * square_share)
  Plane {
    middle: @width / 2.0,
    front: @height - unit * front_margin,
    unit,
    depth: min(room * land_share, unit * deepest_land),
  }
}

pub fn Camera.horizon(self) -> F64 { @ground().at(Point(0.0, -horizon_distance)).y }

// Where an island hangs. It's at `rank` from the top, out of `count`. Its middle is `row` rows from
// the map's north edge, and its farthest edge is `reach` rows north or south of that.
pub data Berth { rank: Int, count: Int, row: F64, reach: F64 }

// An island's plane has this share of the land's depth, so that five islands fit the sky. One that
// reaches more than `usual_reach` rows is flatter still, so that it takes no more room.
const island_flatness = 0.52
const usual_reach = 2.0

// These are in squares. An island sinks by `dip_per_row` for each row that it goes south, which is
// less than its shadow does.
const dip_per_row = 0.12

// The room above the highest island's middle, for its buildings and its sail.
const headroom = 1.25

// A few islands stay this close together, and don't spread over the whole sky.
const widest_gap = 1.5

// The plane of an island, which is straight above the land.
pub fn Camera.aloft(self, berth: Berth) -> Plane {
  Berth { rank, count, row, reach } = berth
  ground = @ground()
  depth = ground.depth * island_flatness * min(usual_reach / reach, 1.0)
  flat = Plane { ..ground, front: 0.0, depth }
  dip = ground.unit * dip_per_row

  // Even when it's as far south as it can go, all of it has to clear the land.
  southmost = F64(rows) - reach
  hang = (southmost - F64(rows) / 2.0) * dip - flat.at(Point(0.0, southmost)).y
  highest = ground.unit * headroom
  lowest = ground.front - ground.depth - ground.unit * (underside / 100.0) - hang
  gap = min((lowest - highest) / F64(max(count - 1, 1)), ground.unit * widest_gap)
  level = (highest + lowest) / 2.0 + gap * (F64(rank) - F64(count - 1) / 2.0)
  middle = level + (row - F64(rows) / 2.0) * dip
  Plane { ..flat, front: middle - flat.at(Point(0.0, row)).y }
}
