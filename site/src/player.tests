// Steps that the page tests share.
import test_tabs {
  BoundingBox, BrowserTab, TabStorageArea, TestColor, css, open_blank_tab, role, wait,
}
import ./picture/camera { Camera, Plane, Point }
import ./picture/crops { color_of }

// Where the browser keeps the first shire's game.
pub const first_shire_key = `shadow-tax.game/{"shire":0}`

pub data Screen { width: Int, height: Int, pixel_ratio: F64 = 1.0 }

pub const upright_phone = Screen { width: 375, height: 667 }
pub const sideways_phone = Screen { width: 844, height: 390 }

// For tests that read fine detail from the picture.
pub const sharp_phone = Screen { ..upright_phone, pixel_ratio: 2.0 }

// Opens the page, and waits for its first frames. `stored` has the area, the key and the text of
// whatever the browser has saved already. A touch screen has larger buttons.
pub fn open_game(
  address: Str = "/",
  browser: Str = "tab",
  stored: [(TabStorageArea, Text, Text)] = [],
  time_zone: Str? = none,
  has_touch: Bool = false,
  screen: Screen? = none,
  frame_rate: Int = 5,
) -> BrowserTab {
  tab = open_blank_tab(browser: browser)
  for (area, key, text) in stored { tab.store(area, key, text) }
  if time_zone is some(zone) { tab.set_time_zone(zone) }
  if has_touch { tab.add_touch_screen() }
  tab.visit(address)
  tab.set_frame_rate(frame_rate)
  if screen is some(size) {
    tab.resize(size.width, size.height, pixel_ratio: size.pixel_ratio)
  }

  wait(400ms)
  tab
}

pub fn Screen.box(self) -> BoundingBox {
  BoundingBox { x: 0.0, y: 0.0, width: F64(@width), height: F64(@height) }
}

// Each box is wholly inside the frame, which is usually a screen's box.
pub fn expect_in_sight(boxes: [BoundingBox], frame: BoundingBox) {
  expect not boxes.is_empty()
  for box in boxes {
    expect box.x >= frame.x and box.x + box.width <= frame.x + frame.width
    expect box.y >= frame.y and box.y + box.height <= frame.y + frame.height
  }
}

pub fn expect_apart(boxes: [BoundingBox]) {
  for i, box in boxes { expect not boxes[..i].any(other => other.overlaps(box)) }
}

pub fn ground_of(tab: BrowserTab) -> Plane {
  box = tab.bounding_box(css(".stage"))
  Camera { width: box.width, height: box.height }.ground()
}

// Reads the shadow back from the canvas, as the "x,y" of each field that's darkened exactly once.
pub fn shaded_fields(tab: BrowserTab) -> Text {
  fields_where(tab, 0.59, 0.17, color => color.a == 204)
}

// The fields that have a matching pixel at this place inside them, row by row.
pub fn fields_where(
  tab: BrowserTab,
  across: F64,
  down: F64,
  matches: fn(TestColor) -> Bool,
) -> Text {
  ground = ground_of(tab)
  var found = List<Text>()
  for y in 0..7 {
    for x in 0..9 {
      pixel = ground.at(Point(F64(x) + across, F64(y) + down))
      if matches(tab.color_at(css("#kingdom"), pixel.x, pixel.y)) { found.push("{x},{y}") }
    }
  }

  found.join(" ")
}

// Presses an arrow key for each of the letters N, E, S and W.
pub fn blow(tab: BrowserTab, winds: Str) {
  for letter in winds.bytes {
    turn = "NESW".find(letter) else panic("not a wind")
    tab.press(["up", "right", "down", "left"][turn])
  }
}

// Presses a key until the target has the focus.
pub fn reach(tab: BrowserTab, target: Str, key: Str = "tab") {
  for _ in 0..30 {
    if tab.is_focused(target) { return }
    tab.press(key)
  }

  panic("the keys don't reach it")
}

// The bill, the treasury and the days left.
pub fn account(tab: BrowserTab) -> List<Int> {
  tab.texts(css(".account dd")).filter_map(figure => figure.to_int())
}

pub fn heading(tab: BrowserTab) -> List<Text> { tab.texts(css(".brief header > *")) }

// Pastes a link's ending onto the address.
pub fn follow(tab: BrowserTab, ending: Str) { tab.visit("/#{ending}") }

pub fn news(tab: BrowserTab) -> Text { tab.texts(css(".herald")).join("") }

pub fn travel(tab: BrowserTab, label: Str) {
  tab.click(role(:button, "Atlas"))
  tab.click(css(".place strong", text: label))
}

pub fn travel_today(tab: BrowserTab) {
  tab.click(role(:button, "Atlas"))
  tab.click(css(".beyond span", text: "Today's land"))
}

pub fn press_forget(tab: BrowserTab, title: Str) {
  tab.click("Atlas")
  tab.click("Forget {title}")
  tab.click("Close")
}

pub fn total_crowns(tab: BrowserTab) -> Text { in_atlas(tab, ".total").join("") }

// What the atlas shows in each element that matches the selector.
pub fn in_atlas(tab: BrowserTab, selector: Str) -> List<Text> {
  tab.click(role(:button, "Atlas"))
  shown = tab.texts(css(selector))
  tab.click("Close")
  shown
}

// What follows the `#` in the link that Share shows.
pub fn shared_ending(tab: BrowserTab) -> Text {
  tab.click(role(:button, "Share"))
  link = tab.value("Link")
  link.cut('#').1 else panic("the link has no ending")
}

pub fn handmade_lands(tab: BrowserTab) -> List<Text> { in_atlas(tab, ".handmade .place") }

// Each lake on the small map in this part of the atlas, as "x y".
pub fn lakes_on(tab: BrowserTab, card: Str) -> List<Text> {
  path = tab.attribute(css("{card} [fill='{color_of(:lake)}']"), "d") else panic("no map")
  path.split('M').list()[1..].map(patch => Text(patch.cut('h').0))
}
