// The canvases. The land is on one that's painted only when it changes.
import browser
import ./attention
import ./picture/brush { Pen }
import ./picture/camera { Camera }
import ./picture/crops
import ./picture/scene { Scene }
import ./picture/scenery
import ./play
import ./swipe

var camera: Camera? = none

// The land has to be painted again when either of these changes. A browser wipes a canvas when its
// GPU is reset, for example.
var pixel_ratio = 1.0
var times_wiped = 0

fn watch_size(element: HTMLElement) {
  ResizeObserver(_ => {
    (width, height) = (F64(element.client_width), F64(element.client_height))
    @camera = if width > 0.0 and height > 0.0 { Camera { width, height } } else { none }
  }).observe(element)
}

// Wipes a canvas, and gives it as many pixels as the screen has there.
fn fresh_pen(canvas: HTMLCanvasElement, size: Camera) -> Pen? {
  sharpness = min(window.device_pixel_ratio, 2.0)
  width = (size.width * sharpness).to_int_clamped(1, 8192)
  height = (size.height * sharpness).to_int_clamped(1, 8192)
  if canvas.width != width { canvas.width = width }
  if canvas.height != height { canvas.height = height }

  pen = try canvas.get_context("2d")
  pen.set_transform(F64(width) / size.width, 0, 0, F64(height) / size.height, 0, 0)
  pen.clear_rect(0, 0, size.width, size.height)
  pen
}

task paint_land {
  restart on @camera, @pixel_ratio, @times_wiped, play.level

  await next_draw()
  size = @camera else return
  canvas = document.element("canvas#land")
  pen = fresh_pen(canvas, size) else return
  scenery.draw(pen, size)
  crops.draw(pen, size.ground(), play.level.land)
}

fn animate(canvas: HTMLCanvasElement) {
  var scene = Scene(play.game)
  var last_frame = await Window.next_frame()
  loop {
    now = await Window.next_frame()
    if Window.matches_media("(prefers-reduced-motion: reduce)") {
      scene = Scene(play.game)
    } else {
      scene.follow(play.game)
      scene.advance((now - last_frame) / 1000.0)
    }

    last_frame = now
    @pixel_ratio = window.device_pixel_ratio
    size = @camera else continue
    pen = fresh_pen(canvas, size) else return
    scene.draw(pen, size, attention.wind, attention.island)
  }
}

pub view Stage() {
  <div
    class="stage"
    on.mount={watch_size(element)}
    on.pointerdown={swipe.press(event)}
    on.pointermove={swipe.move(event)}
    on.pointerup={swipe.lift(event)}
    on.pointercancel={swipe.cancel(event)}
  >
    <canvas
      id="land"
      aria-hidden="true"
      on.mount={element.on_contextrestored(_ => @times_wiped += 1)}
    ></canvas>
    <canvas
      id="kingdom"
      role="img"
      aria-label="The kingdom, and its shadow on the fields"
      on.mount={await animate(element)}
    ></canvas>
  </div>
}
