import test_tabs { css, wait }
import ./player { account, blow, open_game, total_crowns, travel }

with test_tabs

test "a reload keeps the place, the winds and the hint" {
  tab = open_game()
  travel(tab, "2. Horseshoe Lake")
  blow(tab, "NE")
  tab.click("Hint")
  tab.reload()
  tab.click("Undo")
  blow(tab, "EES")
  expect total_crowns(tab) == "2 of 36 crowns"
}

test "a worse try takes no crowns away" {
  tab = open_game()
  blow(tab, "EEEENN")
  tab.click("Restart")
  blow(tab, "EEEEENNW")
  tab.reload()
  expect total_crowns(tab) == "3 of 36 crowns"
}

test "two tabs play their own games, and both keep their crowns" {
  set_time_limit(120s)
  (first, second) = (open_game(), open_game())
  travel(second, "2. Horseshoe Lake")
  blow(first, "EEEEN")
  blow(second, "NEES")
  blow(first, "N")
  wait(1s)
  expect total_crowns(first) == "6 of 36 crowns" and total_crowns(second) == "6 of 36 crowns"
}

test "a damaged bookmark can't break the page or the rules" {
  tab = open_game()
  tab.store(:local, "shadow-tax.bookmark", `{"place":{"shire":99}}`)
  tab.reload()
  expect account(tab) == [24, 0, 8]

  // The second west wind would cross the edge.
  tab.store(:local, "shadow-tax.bookmark", `{"place":{"shire":0},"winds":["west","west","east"]}`)
  tab.reload()
  expect account(tab) == [24, 0, 7]
}

test "muting is remembered" {
  tab = open_game()
  tab.click("Mute")
  tab.reload()
  tab.click("Unmute")
  expect tab.is_visible("Mute")
}

test "a bookmark that an earlier release saved is still read" {
  tab = open_game()
  text = `{"place":{"uncharted":999999999},"winds":["east","south","north"],"had_hint":true}`
  tab.store(:local, "shadow-tax.bookmark", text)
  tab.reload()
  expect tab.is_visible("Thistlemere")
  blow(tab, "NNW")
  expect tab.texts(css(".verdict p")) == ["You took 6 days, with a hint. The navigator took 6."]
}
