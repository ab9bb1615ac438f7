// What a phone shows with no scrolling.
import test_tabs { css }
import ./player { blow, open_game, travel }

with test_tabs

test "Undo can be pressed on a phone without scrolling" {
  (width, height) = each((375, 667), (844, 390))
  tab = open_game()
  tab.resize(width, height)
  travel(tab, "12. The Great Audit")
  blow(tab, "S")
  undo = tab.bounding_box("Undo")
  expect tab.bounding_box(css(".masthead")).y == 0.0 and undo.y + undo.height <= F64(height)
}
