import test_tabs { css }
import ./player { account, blow, first_shire_key, in_atlas, open_game, travel }

with test_tabs

test "a game that can't be read takes no others with it" {
  tab = open_game()
  blow(tab, "E")
  travel(tab, "2. Horseshoe Lake")
  blow(tab, "N")
  travel(tab, "3. The Back Door")
  tab.store(:local, first_shire_key, each("?", `{"bookmark":{"place":{"shire":12}},"turn":9}`))
  tab.reload()
  travel(tab, "1. A Fair Wind")
  expect account(tab) == [24, 0, 8]
  travel(tab, "2. Horseshoe Lake")
  expect account(tab) == [7, 0, 5]
}

test "a tab that was frozen takes up the game that another saved meanwhile" {
  tab = open_game()
  blow(tab, "E")
  travel(tab, "2. Horseshoe Lake")
  later = `{"bookmark":{"place":{"shire":0},"winds":["east","east"]},"turn":2}`
  tab.store(:local, first_shire_key, later, is_heard: false)
  travel(tab, "1. A Fair Wind")
  expect account(tab) == [18, 0, 6]
}

test "a tab that was frozen lists the games that another saved meanwhile" {
  tab = open_game()
  tab.hide()
  saved = `{"bookmark":{"place":{"shire":0},"winds":["east"]},"turn":1,"days_left":7}`
  tab.store(:local, first_shire_key, saved, is_heard: false)
  tab.show()
  expect in_atlas(tab, ".days-left") == ["7 days left"]
}

test "while storage is full the tab keeps a game, says so, and saves it with the next" {
  tab = open_game()
  blow(tab, "E")
  tab.set_storage_full(true)
  blow(tab, "E")
  expect tab.has_text(css("body"), "Your game couldn't be saved on this device.")
  travel(tab, "2. Horseshoe Lake")
  travel(tab, "1. A Fair Wind")
  expect account(tab) == [18, 0, 6]

  tab.set_storage_full(false)
  travel(tab, "2. Horseshoe Lake")
  blow(tab, "N")
  tab.reload()
  travel(tab, "1. A Fair Wind")
  expect account(tab) == [18, 0, 6]
}
