import test_tabs { css, wait }
import ./player { Screen, blow, expect_apart, expect_in_sight, open_game, total_crowns, travel }

with test_tabs

test "the herald says who the next wind will leave behind" {
  tab = open_game()
  expect player.news(tab).starts_with("The Village's sail is in shadow")
  travel(tab, "7. The Crag")
  expect player.news(tab) == "The next wind will move everything but the Crag."
  travel(tab, "12. The Great Audit")
  expect player.news(tab).starts_with("2 sails are in shadow")
}

const dead_end = "The navigator can't pay from here in time. Undo 2 winds."

test "a hint can be seen on a small phone" {
  screen = Screen { width: 375, height: 553 }
  tab = open_game(screen: screen)
  blow(tab, "NN")
  tab.click("Hint")
  expect_in_sight([tab.bounding_box(css("p", text: dead_end))], screen.box())
}

test "a notice is in sight and clear of Undo, on any screen and however far it's scrolled" {
  set_time_limit(120s)
  (width, height) = each((320, 480), (390, 800), (667, 375), (844, 390), (1280, 480), (1280, 600))
  screen = Screen { width, height }
  tab = open_game(screen: screen)
  blow(tab, "NN")
  tab.press("h")
  for _ in 0..5 {
    notice = tab.bounding_box(css("p", text: dead_end))
    expect_in_sight([notice], screen.box())
    expect_apart([notice, tab.bounding_box("Undo")])
    tab.scroll_by(css(".game"), 0, 150)
    wait(400ms)
  }

  expect_in_sight([tab.bounding_box(css(".ledger tr:last-child td:last-child"))], screen.box())
}

test "one crown in each shire is enough for the farmers' toast" {
  tab = open_game()
  crowns = List.filled_by(11, index => `[{"shire":` + "{index + 1}" + "},1]").join(",")
  tab.store(:local, "shadow-tax.honors", `{"best":[` + crowns + "]}")
  blow(tab, "EEEENN")
  expect player.news(tab).starts_with("Every shire is paid.")
}

// These routes were found by hand or by a separate solver, and not by the page.
test "the whole campaign can be played through, and ends in a toast" {
  set_time_limit(180s)
  tab = open_game()
  routes = "EEEENN NEES SWNNE SWSES WSSEEE ESENEENN NWWSW NWWWNEE ENSEENES NWWSWNNE WNNWEENSWW"
  for winds in routes.words() {
    blow(tab, winds)
    expect player.news(tab) == ""
    tab.press("enter")
  }

  blow(tab, "SWESWWENNWS")
  expect player.news(tab).starts_with("Every shire is paid.")
  expect total_crowns(tab) == "36 of 36 crowns"
}
