import test_tabs { css }
import ./player { blow, open_game, travel, travel_today }

with test_tabs

test "a win in a shire leaves the crowns of today's land" {
  tab = open_game()
  travel_today(tab)
  blow(tab, "SNWSNWWW")
  travel(tab, "2. Horseshoe Lake")
  blow(tab, "NEES")
  for _ in ["before a reload", "after one"] {
    tab.click("Atlas")
    expect tab.count(css(".beyond .won")) == 3 and tab.count(css(".place:nth-child(2) .won")) == 3
    tab.reload()
  }
}

// Each kind of place has wins here that are better and worse than any that the test will add.
test "no play in any kind of place changes or removes a saved win of any kind" {
  set_time_limit(120s)
  places = [
    `{"shire":0}`, `{"shire":7}`, `{"daily":"2027-03-01"}`, `{"daily":"2026-12-31"}`,
    `{"uncharted":999999999}`, `{"uncharted":7}`,
  ]
  earlier = places.flat_map(place => [1, 3].map(n => `{"place":` + place + `,"crowns":` + "{n}}"))
  tab = open_game(stored: [(:local, "shadow-tax.bookmark", `{"place":{"uncharted":999999999}}`)])
  for win in earlier { tab.store_file("shadow-tax.wins/{win}", win.bytes) }

  for turn, winds in ["ESNNNW", "SNWSNWWW", "EEEENN"] {
    if turn == 1 { travel_today(tab) }
    if turn == 2 { travel(tab, "1. A Fair Wind") }
    tab.press("h")
    blow(tab, winds)
    expect tab.count(css(".verdict .won")) == 2
    tab.press("z")
    tab.press("r")
  }

  tab.reload()
  for win in earlier {
    expect tab.stored_file("shadow-tax.wins/{win}")?.text() == win
  }
}

test "a win that can't be saved is reported, and the browser asks before the page is left" {
  tab = open_game()
  blow(tab, "EEEEN")
  is_full = each(true, false)
  tab.set_storage_full(is_full)
  blow(tab, "N")
  expect tab.has_text(css("body"), "Your crowns couldn't be saved on this device.") == is_full
  tab.reload()
  expect tab.browser_messages().has("Leave site?") == is_full
}
