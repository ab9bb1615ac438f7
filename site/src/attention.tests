import test_tabs { BrowserTab, TestColor, css, wait }
import ./picture/camera { Point }
import ./player { blow, ground_of, open_game, reach, travel }
import ./rules/grid { Wind }

with test_tabs

const white = TestColor { r: 255, g: 255, b: 255, a: 255 }

fn color_over(tab: BrowserTab, x: F64, y: F64) -> TestColor {
  wait(400ms)
  pixel = ground_of(tab).at(Point(x, y))
  tab.color_at(css("#kingdom"), pixel.x, pixel.y)
}

test "pointing at a wind outlines the shadow that it would leave" {
  tab = open_game()
  tab.hover("Blow south")
  expect color_over(tab, 3.0, 6.0).a == 255

  // The Village's sail is shaded, so its part of the outline doesn't move.
  expect color_over(tab, 5.0, 6.0).a == 0
  tab.hover(css("h1"))
  expect color_over(tab, 3.0, 6.0).a == 0
}

test "tabbing to a wind outlines its shadow, until the focus moves on" {
  tab = open_game()
  reach(tab, "Blow south")
  expect color_over(tab, 3.0, 6.0).a == 255
  reach(tab, "Hint")
  expect color_over(tab, 3.0, 6.0).a == 0
}

test "a click or a tap on a wind leaves no outline behind" {
  tab = open_game()
  if each(true, false) { tab.tap("Blow east") } else { tab.click("Blow east") }
  tab.hover(css("h1"))
  wait(1s)
  expect color_over(tab, 5.0, 3.0) != white
  tab.hover("Blow east")
  expect color_over(tab, 5.0, 3.0) == white
}

// How the picture looks at the corners of the fields round the first shire's shadow.
fn marks(tab: BrowserTab) -> List<TestColor> {
  wait(400ms)
  ground = ground_of(tab)
  [(1, 2), (3, 2), (0, 4), (1, 4), (3, 4), (4, 4), (5, 4), (1, 6), (3, 6)].flat_map(((x, y)) => {
    [0.0, 0.3].map(inward => {
      pixel = ground.at(Point(F64(x) + inward, F64(y) + inward))
      tab.color_at(css("#kingdom"), pixel.x, pixel.y)
    })
  })
}

test "whatever pointing at a control marks on the land, the keyboard can mark too" {
  set_time_limit(120s)
  tab = open_game()
  tab.set_reduced_motion(true)
  plain = marks(tab)
  winds = Wind.all.map(wind => css(".to-{wind.name}"))
  islands = [css(".roster button:first-of-type"), css(".roster button:last-of-type")]
  for control in winds + islands {
    tab.hover(control)
    pointed = marks(tab)
    tab.hover(css("h1"))
    reach(tab, control)
    if islands.has(control) { tab.press("enter") }
    expect pointed != plain and marks(tab) == pointed
    tab.reload()
  }
}

test "pressing an island's name picks out its shadow, until it's pressed again" {
  tab = open_game()
  for is_pinned in [true, false] {
    tab.click(css(".roster button:last-child"))
    tab.hover(css("h1"))
    expect (color_over(tab, 4.3, 4.5).g > 200) == is_pinned
    expect color_over(tab, 1.3, 4.5).r < 170
  }
}

test "an island stays picked out through a wind, but not in another shire" {
  tab = open_game()
  tab.click(css(".roster button:last-child"))
  blow(tab, "E")
  expect tab.count(css(".roster [aria-pressed=true]")) == 1
  travel(tab, "2. Horseshoe Lake")
  expect tab.count(css(".roster [aria-pressed=true]")) == 0
}

test "the outline goes when the wind under the pointer ends the game" {
  tab = open_game()
  blow(tab, "EEEEN")
  tab.click("Blow north")

  // One more north wind would put a corner of the shadow here.
  expect color_over(tab, 7.0, 0.0).a < 100
}
