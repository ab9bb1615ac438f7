import random
import test_tabs { becomes_true, css, wait }
import ./player { blow, open_game, total_crowns, travel, travel_today }
import ./rules/campaign { shires }

with test_tabs

test "a win in a shire leaves the crowns of today's land" {
  tab = open_game()
  travel_today(tab)
  blow(tab, "SNWSNWWW")
  travel(tab, "2. Horseshoe Lake")
  blow(tab, "NEES")
  for _ in ["before a reload", "after one"] {
    tab.click("Atlas")
    expect tab.count(css(".beyond .won")) == 3 and tab.count(css(".place:nth-child(2) .won")) == 3
    tab.reload()
  }
}

// Each kind of place has wins here that are better and worse than any that the test will add.
test "no play in any kind of place changes or removes a saved win of any kind" {
  set_time_limit(120s)
  places = [
    `{"shire":0}`, `{"shire":7}`, `{"daily":"2027-03-01"}`, `{"daily":"2026-12-31"}`,
    `{"uncharted":999999999}`, `{"uncharted":7}`,
  ]
  earlier = places.flat_map(place => [1, 3].map(n => `{"place":` + place + `,"crowns":` + "{n}}"))
  tab = open_game(stored: [(:local, "shadow-tax.bookmark", `{"place":{"uncharted":999999999}}`)])
  for win in earlier { tab.store_file("shadow-tax.wins/{win}", win.bytes) }

  for turn, winds in ["ESNNNW", "SNWSNWWW", "EEEENN"] {
    if turn == 1 { travel_today(tab) }
    if turn == 2 { travel(tab, "1. A Fair Wind") }
    tab.press("h")
    blow(tab, winds)
    expect tab.count(css(".verdict .won")) == 2
    tab.press("z")
    tab.press("r")
  }

  tab.reload()
  for win in earlier {
    expect tab.stored_file("shadow-tax.wins/{win}")?.text() == win
  }
}

test "a win that can't be saved is reported, and the browser asks before the page is left" {
  tab = open_game()
  blow(tab, "EEEEN")
  is_full = each(true, false)
  tab.set_storage_full(is_full)
  blow(tab, "N")
  expect tab.has_text(css("body"), "Your crowns couldn't be saved on this device.") == is_full
  tab.reload()
  expect tab.browser_messages().has("Leave site?") == is_full
}

test "a worse try takes no crowns away" {
  tab = open_game()
  blow(tab, "EEEENN")
  tab.click("Restart")
  blow(tab, "EEEEENNW")
  tab.reload()
  expect total_crowns(tab) == "3 of 36 crowns"
}

test "two tabs play their own games, and both keep their crowns" {
  set_time_limit(120s)
  (first, second) = (open_game(), open_game())
  travel(second, "2. Horseshoe Lake")
  blow(first, "EEEEN")
  blow(second, "NEES")
  blow(first, "N")
  wait(1s)
  expect total_crowns(first) == "6 of 36 crowns" and total_crowns(second) == "6 of 36 crowns"
}

// A browser writes its texts to disk up to a minute late, so one that's killed comes back without.
test "a crown outlasts a browser that's killed just after the win" {
  tab = open_game()
  blow(tab, "EEEENN")
  wait(1s)
  for key in tab.stored_keys(:local) { tab.store(:local, key, none, is_heard: false) }
  tab.close()
  expect total_crowns(open_game()) == "3 of 36 crowns"
}

test "a crown that can't be read, such as a later release's, takes no others with it" {
  tab = open_game()
  blow(tab, "EEEENN")
  tab.store(:local, "shadow-tax.honors", `{"best":[[{"shire":0},3],[{"shire":12},3]]}`)
  for win in [`{"place":{"shire":12},"crowns":3}`, `{"place":{"shire":11},"crowns":2}`] {
    tab.store_file("shadow-tax.wins/{win}", win.bytes)
  }

  tab.reload()
  expect total_crowns(tab) == "5 of 36 crowns"
}

test "a crown that's won while storage is full is saved with the next" {
  tab = open_game()
  tab.set_storage_full(true)
  blow(tab, "EEEENN")
  expect total_crowns(tab) == "3 of 36 crowns"
  tab.set_storage_full(false)
  tab.click("Next shire")
  blow(tab, "NEES")
  tab.reload()
  expect total_crowns(tab) == "6 of 36 crowns"
}

// Going back to an older text is what a kill does, and what a tab does that saves at the same
// moment.
test "whatever befalls the browser's texts, each shire keeps the most crowns that were won there" {
  set_time_limit(180s)
  var rng = random.new(each(1, 2))
  tabs = [open_game(), open_game()]
  var best = [0, 0, 0]
  for turn in 0..6 {
    (tab, shire, takes_hint) = (tabs[turn % 2], rng.below(3), rng.chance(0.5))
    older = Map.of(tab.stored_keys(:local), key => (key, tab.stored(:local, key)))
    travel(tab, "{shire + 1}. {shires[shire].title}")
    if takes_hint { tab.press("h") }
    blow(tab, ["EEEENN", "NEES", "SWNNE"][shire])
    best[shire] = max(best[shire], if takes_hint { 2 } else { 3 })

    is_garbled = rng.chance(0.3)
    for key in tab.stored_keys(:local) {
      tab.store(:local, key, if is_garbled { "?" } else { older.get(key) else none })
    }

    for open_tab in tabs {
      expect becomes_true(2s, () => total_crowns(open_tab) == "{best.sum()} of 36 crowns")
    }
  }

  later = open_game()
  later.click("Atlas")
  for index, crowns in best {
    expect later.count(css(".place:nth-child({index + 1}) .won")) == crowns
  }
}
