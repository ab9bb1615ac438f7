import random
import test_tabs { BrowserTab, css, role }
import ./player {
  Screen, account, blow, follow, heading, news, open_game, reach, shared_ending, travel,
}
import ./rules/samples { duck_pond_code }

with test_tabs

const choice = "With my winds"

test "Share copies and shows a link that names the place alone, and opens it in another browser" {
  set_time_limit(180s)
  ending = each("shire=12", "day=2027-03-02", "uncharted=999999999", "land={duck_pond_code}")
  tab = open_game("/?from=mail#{ending}")
  start = account(tab)
  blow(tab, "S")
  expect account(tab) != start and shared_ending(tab) == ending
  expect tab.copied() == tab.value("Link") and tab.is_visible("The link has been copied.")
  expect tab.value("Link").starts_with("http") and tab.value("Link").ends_with("/#{ending}")

  friend = open_game("/#{shared_ending(tab)}", browser: "friend")
  expect heading(friend) == heading(tab) and account(friend) == start
}

test "Share's link goes with the next wind, hint or place, or when it's hidden" {
  set_time_limit(120s)
  tab = open_game()
  for step in 0..4 {
    tab.click(role(:button, "Share"))
    expect tab.count(css(".shared")) == 1
    match step {
      0 => blow(tab, "E")
      1 => tab.press("h")
      2 => travel(tab, "2. Horseshoe Lake")
      else => tab.click("Hide the link")
    }

    expect tab.count(css(".shared")) == 0
  }
}

test "an arrow key in Share's link calls no wind" {
  tab = open_game()
  expect shared_ending(tab) == "shire=1"
  tab.press_in("Link", "right")
  expect account(tab) == [24, 0, 8]
}

// The ending of the link that's shown, which has to be the one that was copied too.
fn ending_in(tab: BrowserTab) -> Text {
  shown = tab.value("Link")
  expect tab.copied() == shown and tab.is_visible("The link has been copied.")
  shown.cut('#').1 else panic("the link has no ending")
}

fn share_with_winds(tab: BrowserTab) -> Text {
  tab.click(role(:button, "Share"))
  tab.click(role(:checkbox, choice))
  ending_in(tab)
}

test "With my winds adds those that weren't undone, and takes them off again" {
  set_time_limit(120s)
  tab = open_game("/#shire=12")
  blow(tab, "SWESN")
  tab.click("Undo")
  tab.click(role(:button, "Share"))
  expect ending_in(tab) == "shire=12"
  tab.click(role(:checkbox, choice))
  ending = ending_in(tab)
  expect ending == "shire=12&winds=SWES"
  tab.click(role(:checkbox, choice))
  expect ending_in(tab) == "shire=12"
  expect account(open_game("/#{ending}", browser: "friend")) == [23, 3, 9]
}

test "With my winds is offered only while the game has a wind and isn't paid, and is off each time" {
  set_time_limit(120s)
  tab = open_game()
  tab.press("h")
  expect shared_ending(tab) == "shire=1" and not tab.is_visible(choice)
  blow(tab, "EEEEN")
  expect share_with_winds(tab) == "shire=1&winds=EEEEN" and tab.is_checked(choice)
  if each(true, false) { tab.click("Hide the link") }
  expect shared_ending(tab) == "shire=1" and not tab.is_checked(choice)
  blow(tab, "N")
  expect shared_ending(tab) == "shire=1" and not tab.is_visible(choice)
}

test "a friend gets the position in a handmade, uncharted or daily land, and can send it on" {
  set_time_limit(180s)
  tab = open_game("/#land={duck_pond_code}")
  blow(tab, "ES")
  pond = share_with_winds(tab)
  expect pond == "land={duck_pond_code}&winds=ES"

  friend = open_game("/#{pond}", browser: "friend")
  expect account(friend) == [8, 1, 6]
  blow(friend, "NEEE")
  expect friend.is_visible("Paid in full!")
  for (ending, title, figures) in [
    ("uncharted=999999999&winds=ES", "Thistlemere", [21, 2, 6]),
    ("day=2027-03-01&winds=SNW", "Pennyfen", [37, 1, 7]),
  ] {
    follow(friend, ending)
    expect heading(friend)[0] == title and account(friend) == figures
    expect share_with_winds(friend) == ending
  }
}

test "a position on tax day can be sent" {
  tab = open_game("/#shire=1&winds=EWEWEWEW")
  expect tab.is_visible("It's tax day") and account(tab) == [24, 0, 0]
  expect share_with_winds(tab) == "shire=1&winds=EWEWEWEW"
  tab.click("Undo")
  expect account(tab) == [20, 0, 1]
}

test "the keyboard can turn on With my winds, and then play on" {
  tab = open_game()
  blow(tab, "E")
  tab.click(role(:button, "Share"))
  reach(tab, role(:checkbox, choice))
  tab.press("space")
  expect ending_in(tab) == "shire=1&winds=E"
  blow(tab, "EE")
  expect account(tab)[2] == 5
}

// West is refused in the first and last of these games, and the navigator can't pay from the last.
test "whatever was pressed before, the link shows after Share, and makes way for any other answer" {
  set_time_limit(240s)
  tab = open_game("/#shire=1&winds={each("W", "E", "EWEWW")}")
  var rng = random.new(7)
  for _ in 0..30 {
    key = ["h", "left", "share"][rng.below(3)]
    before = account(tab)
    if key == "share" { tab.click(role(:button, "Share")) } else { tab.press(key) }
    expect tab.count(css(".shared")) == if key == "share" { 1 } else { 0 }
    if key == "h" { expect news(tab).starts_with("The navigator") }
    if key == "left" and account(tab) == before { expect news(tab).starts_with("Blowing west") }
    if account(tab) != before { tab.press("z") }
  }
}

test "on a phone, a hint or a refusal that's given again after Share comes back into sight" {
  set_time_limit(120s)
  (width, height) = each((375, 667), (844, 390))
  tab = open_game("/#shire=1&winds=EWEWEW", has_touch: true, screen: Screen { width, height })
  for label in ["Hint", "Share", "Hint"] { tab.tap(role(:button, label)) }
  expect tab.is_visible("The navigator can't pay from here in time. Undo 3 winds.")
  expect tab.count(css(".shared")) == 0 and account(tab) == [24, 0, 2]

  for label in ["Restart", "Blow west", "Blow west", "Share", "Blow west"] {
    tab.tap(role(:button, label))
  }

  expect tab.is_visible("Blowing west would carry an island off the map. No day was spent.")
  expect tab.count(css(".shared")) == 0 and account(tab) == [24, 0, 7]
}
