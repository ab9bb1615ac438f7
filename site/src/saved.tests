import random
import test_tabs { BrowserTab, TabStorageArea, becomes_true, css, wait }
import ./player { account, blow, in_atlas, open_game, total_crowns, travel }
import ./rules/campaign { shires }
import ./rules/game { Game }
import ./rules/grid { Wind }
import ./rules/hint { hint_for }
import ./rules/samples { duck_pond_code, hopeless_code }

with test_tabs

test "a reload keeps the place, the winds and the hint" {
  tab = open_game()
  travel(tab, "2. Horseshoe Lake")
  blow(tab, "NE")
  tab.click("Hint")
  tab.reload()
  tab.click("Undo")
  blow(tab, "EES")
  expect total_crowns(tab) == "2 of 36 crowns"
}

test "a worse try takes no crowns away" {
  tab = open_game()
  blow(tab, "EEEENN")
  tab.click("Restart")
  blow(tab, "EEEEENNW")
  tab.reload()
  expect total_crowns(tab) == "3 of 36 crowns"
}

test "two tabs play their own games, and both keep their crowns" {
  set_time_limit(120s)
  (first, second) = (open_game(), open_game())
  travel(second, "2. Horseshoe Lake")
  blow(first, "EEEEN")
  blow(second, "NEES")
  blow(first, "N")
  wait(1s)
  expect total_crowns(first) == "6 of 36 crowns" and total_crowns(second) == "6 of 36 crowns"
}

// A browser writes its texts to disk up to a minute late, so one that's killed comes back without.
test "a crown outlasts a browser that's killed just after the win" {
  tab = open_game()
  blow(tab, "EEEENN")
  wait(1s)
  for key in tab.stored_keys(:local) { tab.store(:local, key, none, is_heard: false) }
  tab.close()
  expect total_crowns(open_game()) == "3 of 36 crowns"
}

test "a crown that can't be read, such as a later release's, takes no others with it" {
  tab = open_game()
  blow(tab, "EEEENN")
  tab.store(:local, "shadow-tax.honors", `{"best":[[{"shire":0},3],[{"shire":12},3]]}`)
  for win in [`{"place":{"shire":12},"crowns":3}`, `{"place":{"shire":11},"crowns":2}`] {
    tab.store_file("shadow-tax.wins/{win}", win.bytes)
  }

  tab.reload()
  expect total_crowns(tab) == "5 of 36 crowns"
}

test "a crown that's won while storage is full is saved with the next" {
  tab = open_game()
  tab.set_storage_full(true)
  blow(tab, "EEEENN")
  expect total_crowns(tab) == "3 of 36 crowns"
  tab.set_storage_full(false)
  tab.click("Next shire")
  blow(tab, "NEES")
  tab.reload()
  expect total_crowns(tab) == "6 of 36 crowns"
}

// Going back to an older text is what a kill does, and what a tab does that saves at the same
// moment.
test "whatever befalls the browser's texts, each shire keeps the most crowns that were won there" {
  set_time_limit(180s)
  var rng = random.new(each(1, 2))
  tabs = [open_game(), open_game()]
  var best = [0, 0, 0]
  for turn in 0..6 {
    (tab, shire, takes_hint) = (tabs[turn % 2], rng.below(3), rng.chance(0.5))
    older = Map.of(tab.stored_keys(:local), key => (key, tab.stored(:local, key)))
    travel(tab, "{shire + 1}. {shires[shire].title}")
    if takes_hint { tab.press("h") }
    blow(tab, ["EEEENN", "NEES", "SWNNE"][shire])
    best[shire] = max(best[shire], if takes_hint { 2 } else { 3 })

    is_garbled = rng.chance(0.3)
    for key in tab.stored_keys(:local) {
      tab.store(:local, key, if is_garbled { "?" } else { older.get(key) else none })
    }

    for open_tab in tabs {
      expect becomes_true(2s, () => total_crowns(open_tab) == "{best.sum()} of 36 crowns")
    }
  }

  later = open_game()
  later.click("Atlas")
  for index, crowns in best {
    expect later.count(css(".place:nth-child({index + 1}) .won")) == crowns
  }
}

test "a tab that's reloaded keeps its own game, though another has played since" {
  (first, second) = (open_game(), open_game())
  blow(first, "E")
  travel(second, "2. Horseshoe Lake")
  first.reload()
  expect first.is_visible("A Fair Wind") and account(first) == [20, 0, 7]
}

// All that tells one game from another on the page.
fn game_in(tab: BrowserTab) -> List<Text> {
  tab.texts(css(".brief, .account, .wind, .corrections"))
}

test "whatever the other tabs do, a reload changes no game, and a new tab takes up the latest" {
  set_time_limit(180s)
  var rng = random.new(each(1, 2))
  var tabs: List<BrowserTab> = [open_game()]
  for round in 0..6 {
    tab = tabs[rng.below(tabs.size)]
    shire = rng.below(shires.size)
    travel(tab, "{shire + 1}. {shires[shire].title}")
    for _ in 0..2 {
      tab.press(rng.choice(["up", "right", "down", "left"]) else panic("no keys"))
    }

    latest = game_in(tab)

    for reloaded in tabs {
      before = game_in(reloaded)
      reloaded.reload()
      expect game_in(reloaded) == before
    }

    if round < 2 {
      tabs.push(open_game())
      expect game_in(tabs[round + 1]) == latest
    }
  }
}

test "a damaged bookmark can't break the page or the rules" {
  (area, key) = each(
    (TabStorageArea.local, "shadow-tax.bookmark"),
    (TabStorageArea.session, "shadow-tax.tab-bookmark"),
  )
  expect account(open_game(stored: [(area, key, `{"place":{"shire":99}}`)])) == [24, 0, 8]

  // The second west wind would cross the edge.
  text = `{"place":{"shire":0},"winds":["west","west","east"]}`
  expect account(open_game(stored: [(area, key, text)])) == [24, 0, 7]
}

test "muting is remembered, and leaves the crowns alone" {
  tab = open_game()
  blow(tab, "EEEENN")
  tab.click("Mute")
  tab.reload()
  tab.click("Unmute")
  expect tab.is_visible("Mute")
  tab.click("Restart")
  tab.click("Mute")
  expect total_crowns(tab) == "3 of 36 crowns"
}

test "a bookmark that an earlier release saved is still read" {
  text = `{"place":{"uncharted":999999999},"winds":["east","south","north"],"had_hint":true}`
  tab = open_game(stored: [(:local, "shadow-tax.bookmark", text)])
  expect tab.is_visible("Thistlemere")
  blow(tab, "NNW")
  expect tab.texts(css(".verdict p")) == ["You took 6 days, with a hint. The navigator took 6."]
}

test "crowns that an earlier release saved are still read, and a new win leaves them alone" {
  tab = open_game()
  earlier = `[{"shire":11},2],[{"daily":"2027-03-01"},1],[{"uncharted":7},3]`
  tab.store(:local, "shadow-tax.honors", `{"best":[` + earlier + "]}")
  tab.reload()
  blow(tab, "EEEENN")
  expect tab.stored(:local, "shadow-tax.honors") == `{"best":[` + earlier + "]}"
  expect total_crowns(tab) == "5 of 36 crowns"
  tab.click("Atlas")
  expect tab.count(css(".place:last-child .won")) == 2 and tab.count(css(".beyond .won")) == 1
}

// Most winds are the ones that a hint would give, since random ones would hardly ever win.
test "through any play and reloads, the page shows the game and the crowns of a plain model" {
  set_time_limit(180s)
  var rng = random.new(each(1, 2, 3))
  tab = open_game()
  var shire = 0, game = Game(shires[0].puzzle()), had_hint = false, best = [0, 0, 0]
  var left = List.filled_by(3, index => (Game(shires[index].puzzle()), false))
  for _ in 0..100 {
    match rng.below(20) {
      0 => {
        is_paid = game.outcome() == :paid
        left[shire] = if is_paid { (Game(game.puzzle), false) } else { (game, had_hint) }
        shire = (shire + 1 + rng.below(2)) % 3
        travel(tab, "{shire + 1}. {shires[shire].title}")
        (game, had_hint) = left[shire]
      }
      1 => {
        tab.press("r")
        game.rewind_to(0)
        had_hint = false
      }
      2 => {
        tab.press("h")
        if game.outcome() != :paid { had_hint = true }
      }
      3 | 4 | 5 => tab.reload()
      6 | 7 => {
        tab.press("z")
        game.rewind_to(max(game.days_used() - 1, 0))
      }
      else => {
        is_advised = rng.below(8) > 0
        wind = match hint_for(game) {
          some(:blow(advised)) if is_advised => advised
          else => rng.choice(Wind.all) else panic("no winds")
        }

        blow(tab, wind.name.upper_ascii()[..1])
        _ = game.call(wind)
      }
    }

    best[shire] = max(best[shire], game.crowns(had_hint))
    expect tab.texts(css(".brief h2")) == [shires[shire].title]
    expect account(tab) == [game.bill(), game.puzzle.treasury, game.days_left()]
    expect tab.count(css(".verdict .won")) == game.crowns(had_hint)
    expect tab.count(css(".bill.fits")) == if game.outcome() == :paid { 1 } else { 0 }
  }

  expect best.sum() > 0  // Otherwise this walk would show nothing about crowns.
  tab.click("Atlas")
  for index, crowns in best {
    expect tab.count(css(".place:nth-child({index + 1}) .won")) == crowns
  }
}

const thistlemere = `{"place":{"uncharted":999999999},"winds":["east","south","north"]}`

test "a game that an earlier release saved is kept, until it's forgotten" {
  set_time_limit(120s)
  (area, key) = each(
    (TabStorageArea.local, "shadow-tax.bookmark"),
    (TabStorageArea.session, "shadow-tax.tab-bookmark"),
  )
  tab = open_game(stored: [(area, key, thistlemere)])
  travel(tab, "1. A Fair Wind")
  tab.click("Atlas")
  tab.click(css(".far-land strong", text: "Thistlemere"))
  expect account(tab) == [13, 2, 5]

  travel(tab, "1. A Fair Wind")
  tab.click("Atlas")
  tab.click("Forget Thistlemere")
  tab.reload()
  expect in_atlas(tab, ".far-land").is_empty()
}

test "an earlier release's two bookmarks are both kept, and the latest wins at the same place" {
  set_time_limit(120s)
  (latest, listed) = each(
    (
      `{"place":{"daily":"2027-02-28"},"had_hint":true}`,
      "Cloverford 2027-02-28 9 days left, Thistlemere No. 999999999 5 days left",
    ),
    (`{"place":{"uncharted":999999999},"winds":["east"]}`, "Thistlemere No. 999999999 7 days left"),
    (`{"place":{"uncharted":999999999}}`, "Thistlemere No. 999999999 5 days left"),
    (thistlemere.replace(`"north"`, `"north","north","north","west"`), ""),
  )
  tab = open_game(stored: [
    (:session, "shadow-tax.tab-bookmark", thistlemere),
    (:local, "shadow-tax.bookmark", latest),
  ])
  expect account(tab) == [13, 2, 5] and in_atlas(tab, ".far-land").join(", ") == listed
}

test "a game that an earlier release went on with in another tab is the one that's kept" {
  tab = open_game()
  blow(tab, "E")
  tab.store(:local, "shadow-tax.bookmark", `{"place":{"shire":0},"winds":["east","east"]}`)
  tab.reload()
  expect account(tab) == [20, 0, 7] and in_atlas(tab, ".days-left") == ["6 days left"]
}

test "a bookmark opens a handmade land only if it's sound" {
  (code, figures) = each((duck_pond_code, [8, 1, 8]), (hopeless_code(), [24, 0, 8]))
  tab = open_game(stored: [
    (:local, "shadow-tax.bookmark", `{"place":{"handmade":"` + code + `"}}`),
  ])
  expect account(tab) == figures and tab.is_visible("Handmade land") == (code == duck_pond_code)
}
