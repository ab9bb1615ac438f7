// A swipe across the picture calls a wind.
import extra/gestures
import ./attention
import ./picture/camera { Point }
import ./play
import ./rules/grid { Wind }

const shortest_swipe = 28.0

var pointers = gestures.Pointers.new()

// It's none unless just one pointer has been down since the swipe began.
var travel: Point? = none

fn wind_along(path: Point) -> Wind? {
  if path.x.hypot(path.y) < shortest_swipe { return none }
  if path.x.abs() > path.y.abs() {
    return if path.x > 0.0 { :east } else { :west }
  }

  if path.y > 0.0 { :south } else { :north }
}

pub fn press(event: PointerEvent) {
  if event.button != 0 { return }
  @pointers.press(event)
  @travel = if @pointers.count() == 1 { Point {} } else { none }
}

pub fn move(event: PointerEvent) {
  motion = @pointers.move(event) else return
  path = (@travel else return) + Point(motion.dx, motion.dy)
  @travel = path
  if play.outcome == :flying { attention.consider(wind_along(path)) }
}

pub fn lift(event: PointerEvent) {
  if @travel is some(path) and wind_along(path) is some(wind) { play.call(wind) }
  cancel(event)
}

pub fn cancel(event: PointerEvent) {
  @pointers.cancel(event)
  @travel = none
  attention.consider(none)
}
