import random
import test_tabs { BrowserTab, TabStorageArea, css }
import ./player { account, blow, open_game, total_crowns, travel }
import ./rules/campaign { shires }
import ./rules/samples { duck_pond_code, hopeless_code }

with test_tabs

test "a reload keeps the place, the winds and the hint" {
  tab = open_game()
  travel(tab, "2. Horseshoe Lake")
  blow(tab, "NE")
  tab.click("Hint")
  tab.reload()
  tab.click("Undo")
  blow(tab, "EES")
  expect total_crowns(tab) == "2 of 36 crowns"
}

test "a tab that's reloaded keeps its own game, though another has played since" {
  (first, second) = (open_game(), open_game())
  blow(first, "E")
  travel(second, "2. Horseshoe Lake")
  first.reload()
  expect first.is_visible("A Fair Wind") and account(first) == [20, 0, 7]
}

// All that tells one game from another on the page.
fn game_in(tab: BrowserTab) -> List<Text> {
  tab.texts(css(".brief, .account, .wind, .corrections"))
}

test "whatever the other tabs do, a reload changes no game, and a new tab takes up the latest" {
  set_time_limit(180s)
  var rng = random.new(each(1, 2))
  var tabs: List<BrowserTab> = [open_game()]
  for round in 0..6 {
    tab = tabs[rng.below(tabs.size)]
    shire = rng.below(shires.size)
    travel(tab, "{shire + 1}. {shires[shire].title}")
    for _ in 0..2 {
      tab.press(rng.choice(["up", "right", "down", "left"]) else panic("no keys"))
    }

    last_played = game_in(tab)

    for reloaded in tabs {
      before = game_in(reloaded)
      reloaded.reload()
      expect game_in(reloaded) == before
    }

    if round < 2 {
      tabs.push(open_game())
      expect game_in(tabs[round + 1]) == last_played
    }
  }
}

test "a damaged bookmark can't break the page or the rules" {
  (area, key) = each(
    (TabStorageArea.local, "shadow-tax.bookmark"),
    (TabStorageArea.session, "shadow-tax.tab-bookmark"),
  )
  expect account(open_game(stored: [(area, key, `{"place":{"shire":99}}`)])) == [24, 0, 8]

  // The second west wind would cross the edge.
  text = `{"place":{"shire":0},"winds":["west","west","east"]}`
  expect account(open_game(stored: [(area, key, text)])) == [24, 0, 7]
}

test "a bookmark opens a handmade land only if it's sound" {
  (code, figures) = each((duck_pond_code, [8, 1, 8]), (hopeless_code(), [24, 0, 8]))
  tab = open_game(stored: [
    (:local, "shadow-tax.bookmark", `{"place":{"handmade":"` + code + `"}}`),
  ])
  expect account(tab) == figures and tab.is_visible("Handmade land") == (code == duck_pond_code)
}
