import test_tabs { css }
import ./player { blow, open_game, travel, travel_today }

with test_tabs

test "a win in a shire leaves the crowns of today's land" {
  tab = open_game()
  travel_today(tab)
  blow(tab, "SNWSNWWW")
  travel(tab, "2. Horseshoe Lake")
  blow(tab, "NEES")
  tab.reload()
  tab.click("Atlas")
  expect tab.count(css(".beyond .won")) == 3 and tab.count(css(".place:nth-child(2) .won")) == 3
}
