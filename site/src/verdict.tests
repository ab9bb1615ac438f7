import test_tabs { BrowserTab, css }
import ./player { account, blow, news, open_game }

with test_tabs

fn crowns_won(tab: BrowserTab) -> Int { tab.count(css(".verdict .won")) }

test "matching the navigator wins three crowns, and Enter goes on to the next shire" {
  tab = open_game()
  blow(tab, "EE")
  expect news(tab).starts_with("Every sail is in the sun")
  blow(tab, "EENN")
  expect crowns_won(tab) == 3 and news(tab) == ""

  // Neither a stray wind nor a stray hint can spoil it.
  blow(tab, "E")
  tab.press("h")
  expect account(tab) == [0, 0, 2] and crowns_won(tab) == 3

  tab.press("enter")
  expect tab.is_visible("Horseshoe Lake") and tab.is_visible("Shire 2 of 12")
  expect account(tab) == [6, 0, 6]  // The Castle starts over three fields of wheat.
}

test "a detour costs a crown, and paying on tax day itself still counts" {
  tab = open_game()
  blow(tab, "EEEEENNW")
  expect tab.texts(css(".verdict p")) == ["You took 8 days, with no hints. The navigator took 6."]
  expect crowns_won(tab) == 2 and tab.name_of(css(".verdict .crowns")) == "2 of 3 crowns"
}

test "a hint and a detour together leave just the crown for paying" {
  tab = open_game()
  tab.click("Hint")
  blow(tab, "EEEEENNW")
  expect crowns_won(tab) == 1
}

test "a hint costs a crown, until the shire is restarted" {
  tab = open_game()
  tab.click("Hint")
  blow(tab, "EEEENN")
  expect tab.texts(css(".verdict p")) == ["You took 6 days, with a hint. The navigator took 6."]
  expect crowns_won(tab) == 2
  tab.click("Restart")
  blow(tab, "EEEENN")
  expect crowns_won(tab) == 3
}

test "Restart also forgives a hint that was taken before the first wind" {
  tab = open_game()
  tab.click("Hint")
  tab.click("Restart")
  expect tab.is_disabled("Restart")
  blow(tab, "EEEENN")
  expect crowns_won(tab) == 3
}

test "tax day gives the shortfall and stops the winds, until one is undone" {
  tab = open_game()
  for winds in ["EEEENN", "NEES"] {
    blow(tab, winds)
    tab.click("Next shire")
  }

  // This ends north of the lake, over four pastures and a field of tulips.
  blow(tab, "SWNNNEE")
  expect tab.is_visible("It's tax day") and tab.count(css(".bill.fits")) == 0
  blow(tab, "S")
  expect account(tab) == [9, 2, 0]
  expect tab.has_text(css(".verdict"), "is 7 coins short")
  tab.click("Undo")
  blow(tab, "S")
  expect tab.is_visible("Paid in full!") and account(tab) == [2, 2, 0]
}

test "a double click on the last wind doesn't skip the receipt" {
  tab = open_game()
  blow(tab, "EEEENN")
  tab.click("Next shire")
  blow(tab, "NEE")
  tab.double_click("Blow south")
  expect tab.is_visible("Paid in full!")
}
