import test_tabs { BrowserTab, css, role }
import ./player { account, blow, heading, open_at, open_game, shared_ending, travel }
import ./rules/samples { duck_pond_code }

with test_tabs

test "Share copies and shows a link that names the place alone, and opens it in another browser" {
  set_time_limit(180s)
  ending = each("shire=12", "day=2027-03-02", "uncharted=999999999", "land={duck_pond_code}")
  tab = open_at("/?from=mail#{ending}")
  start = account(tab)
  blow(tab, "S")
  expect account(tab) != start and shared_ending(tab) == ending
  expect tab.copied() == tab.value("Link") and tab.is_visible("The link has been copied.")
  expect tab.value("Link").starts_with("http") and tab.value("Link").ends_with("/#{ending}")

  friend = open_at("/#{shared_ending(tab)}", browser: "friend")
  expect heading(friend) == heading(tab) and account(friend) == start
}

test "the link goes with the next wind, hint or place, or when it's hidden" {
  set_time_limit(120s)
  tab = open_game()
  for step in 0..4 {
    tab.click(role(:button, "Share"))
    expect tab.count(css(".shared")) == 1
    match step {
      0 => blow(tab, "E")
      1 => tab.press("h")
      2 => travel(tab, "2. Horseshoe Lake")
      else => tab.click("Hide the link")
    }

    expect tab.count(css(".shared")) == 0
  }
}

test "an arrow key in the link calls no wind" {
  tab = open_game()
  expect shared_ending(tab) == "shire=1"
  tab.press_in("Link", "right")
  expect account(tab) == [24, 0, 8]
}
