import test_tabs { css }
import ./player { blow, open_game }

with test_tabs

test "the roster says which islands the next wind will move" {
  tab = open_game()
  blow(tab, "E")
  expect tab.texts(css(".roster button")) == ["Castle sails", "Village stays"]
  blow(tab, "E")
  expect tab.texts(css(".roster button")) == ["Castle sails", "Village sails"]
}
