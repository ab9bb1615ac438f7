import test_tabs { BrowserTab, css }
import ./player { account, open_game }

with test_tabs

fn drag_through(tab: BrowserTab, offsets: [Point]) {
  tab.point_at(css(".stage"), 300, 300)
  tab.pointer_down()
  for offset in offsets {
    tab.point_at(css(".stage"), 300.0 + offset.x, 300.0 + offset.y)
  }

  tab.pointer_up()
}

test "a drag calls one wind, the way that it mostly went" {
  tab = open_game()
  for (x, y, bill) in [(20.0, -90.0, 26), (200.0, 30.0, 20), (-20.0, 90.0, 22), (-90.0, 30.0, 24)] {
    drag_through(tab, [Point(x, y) / 2.0, Point(x, y)])
    expect account(tab) == [bill, 0, 7]
    tab.press("z")
  }
}

test "a click calls no wind, and nor does a drag that comes back" {
  tab = open_game()
  drag_through(tab, [])
  drag_through(tab, [Point(120, 0), Point(4, 0)])
  expect account(tab) == [24, 0, 8]
}

test "a second finger calls off a swipe, and the next swipe works" {
  tab = open_game()
  tab.finger_down(css(".stage"), 300, 300)
  tab.finger_move(css(".stage"), 400, 300)
  tab.finger_down(css(".stage"), 300, 400, finger: 2)
  tab.finger_up(finger: 2)
  tab.finger_up()
  expect account(tab) == [24, 0, 8]

  tab.finger_down(css(".stage"), 300, 300)
  tab.finger_move(css(".stage"), 400, 300)
  tab.finger_up()
  expect account(tab) == [20, 0, 7]
}
