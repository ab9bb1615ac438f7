// Steps that the page tests share.
import test_tabs { BrowserTab, css, open_tab, wait }
import ./picture/camera { Camera, Point }

pub fn open_game() -> BrowserTab {
  tab = open_tab("/")
  tab.set_frame_rate(5)
  wait(400ms)
  tab
}

// The pixel of the stage that shows a position on the map.
pub fn pixel_of(tab: BrowserTab, x: F64, y: F64) -> Point {
  box = tab.bounding_box(css(".stage"))
  Camera { width: box.width, height: box.height }.ground().at(Point(x, y))
}
