import test_tabs { css }
import ./player { account, blow, news, open_game, travel }

with test_tabs

const village_is_shaded = "The Village's sail is in shadow, so the next wind will leave it behind."

// The Village stays over fields worth 18 coins, and the Castle adds 8, 2, 4 or 6.
test "each wind spends a day, and leads to the bill that its button promised" {
  tab = open_game()
  expect account(tab) == [24, 0, 8]
  expect tab.texts(css(".wind small")) == ["bill 26", "bill 20", "bill 22", "bill 24"]
  tab.click("Blow east")
  expect account(tab) == [20, 0, 7]
  expect tab.count(css(".calendar i")) == 8 and tab.count(css(".calendar .spent")) == 1
}

test "the README's example runs as shown" {
  tab = open_game()
  expect account(tab) == [24, 0, 8] and news(tab) == village_is_shaded
  for (wind, bill) in [("E", 20), ("E", 18), ("E", 13), ("E", 11), ("N", 3), ("N", 0)] {
    blow(tab, wind)
    expect account(tab)[0] == bill
  }

  expect tab.is_visible("Paid in full!") and tab.count(css(".verdict .won")) == 3
  expect tab.is_visible("Next shire")
}

test "a button promises a bill of nothing where the wind would park the kingdom on the lake" {
  tab = open_game()
  blow(tab, "EEEEN")
  expect tab.texts(css("#forecast-north")) == ["bill 0"]
}

test "each arrow key calls its own wind" {
  tab = open_game()
  for (wind, bill) in [("N", 26), ("E", 20), ("S", 22), ("W", 24)] {
    blow(tab, wind)
    expect account(tab) == [bill, 0, 7]
    tab.press("z")
  }
}

test "Undo takes back one wind and Restart all of them, and neither goes past the start" {
  tab = open_game()
  start = account(tab)
  blow(tab, "EE")
  second_day = account(tab)
  blow(tab, "N")
  tab.click("Undo")
  expect account(tab) == second_day
  tab.click("Restart")
  expect tab.is_disabled("Undo") and tab.is_disabled("Restart")
  tab.press("z")
  tab.press("r")
  expect account(tab) == start

  // The keys still work, though the button that had the focus is now disabled.
  blow(tab, "EE")
  expect account(tab) == second_day
}

test "a wind toward the edge is explained, and costs nothing" {
  tab = open_game()
  blow(tab, "W")
  before = account(tab)
  expect tab.texts(css("#forecast-west")) == ["edge"]
  tab.click("Blow west")
  expect account(tab) == before
  expect news(tab) == "Blowing west would carry an island off the map. No day was spent."
  tab.press("z")
  expect news(tab) == village_is_shaded
}

test "the page fits a phone" {
  tab = open_game()
  tab.resize(340, 700)
  expect not tab.overflows_horizontally(css("html"))
}

test "a hint leads back from a dead end, and then lights the wind to call" {
  tab = open_game()
  blow(tab, "NN")
  tab.click("Hint")
  expect news(tab) == "The navigator can't pay from here in time. Undo 2 winds."
  tab.click("Undo")
  expect news(tab) == "The navigator can't pay from here in time. Undo 1 wind."
  tab.click("Undo")
  expect news(tab) == "The navigator says: blow east."
  expect tab.attribute(css(".advised"), "aria-label") == "Blow east"
  blow(tab, "E")
  expect news(tab) == village_is_shaded and tab.count(css(".advised")) == 0
}

test "a hint doesn't follow the player to another shire, whose own advice is shown" {
  tab = open_game()
  tab.click("Hint")
  travel(tab, "2. Horseshoe Lake")
  expect news(tab) == village_is_shaded and tab.count(css(".advised")) == 0
  expect tab.has_text(css(".brief p"), "The Village is parked already.")
}

test "calling the wind that each hint lights pays the longest shire" {
  set_time_limit(120s)
  tab = open_game()
  travel(tab, "12. The Great Audit")
  for _ in 0..11 {
    tab.click("Hint")
    tab.click(css(".advised"))
  }

  expect tab.texts(css(".verdict p")) == ["You took 11 days, with a hint. The navigator took 11."]
}

test "the rules open and close, and the keys then work again" {
  tab = open_game()
  tab.click("How to play")
  expect tab.is_visible("By order of the farmers")
  tab.press("escape")
  expect not tab.is_visible("By order of the farmers")
  blow(tab, "E")
  expect account(tab) == [20, 0, 7]
}

test "random clicks, keys and reloads break nothing" {
  set_time_limit(120s)
  open_game().run_random_steps(80)
}

test "a key that's held down spends only one day" {
  tab = open_game()
  tab.key_down("right")
  tab.key_repeat("right")
  tab.key_up("right")
  expect account(tab) == [20, 0, 7]
}
