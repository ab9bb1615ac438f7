import test_tabs { css }
import ./player { account, blow, open_game, travel }

with test_tabs

test "a game is still there after a look at another shire" {
  tab = open_game()
  travel(tab, "12. The Great Audit")
  blow(tab, "SWES")
  travel(tab, "1. A Fair Wind")
  travel(tab, "12. The Great Audit")
  expect account(tab) == [23, 3, 9]
}

test "Next shire takes up a game with its hint, and a shire that's been paid starts afresh" {
  tab = open_game()
  travel(tab, "2. Horseshoe Lake")
  tab.click("Hint")
  blow(tab, "N")
  travel(tab, "1. A Fair Wind")
  blow(tab, "EEEENN")
  tab.click("Next shire")
  expect account(tab) == [7, 0, 5]
  blow(tab, "EES")
  expect tab.count(css(".verdict .won")) == 2
  travel(tab, "1. A Fair Wind")
  travel(tab, "2. Horseshoe Lake")
  expect account(tab) == [6, 0, 6]
}

test "a reload gives a tab its own game, and coming back gives the one last changed there" {
  first = open_game()
  blow(first, "E")
  blow(open_game(), "E")
  first.reload()
  expect account(first) == [20, 0, 7]
  travel(first, "2. Horseshoe Lake")
  travel(first, "1. A Fair Wind")
  expect account(first) == [18, 0, 6]
}
