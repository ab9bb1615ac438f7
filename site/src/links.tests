import test_tabs { BrowserTab, css, open_blank_tab, role, wait }
import ./player { account, blow, follow, heading, in_atlas, news, open_at, open_game, travel }
import ./rules/samples { duck_pond_code, hopeless_code }

with test_tabs

test "a link opens its place in a new tab, and its ending leaves the address" {
  set_time_limit(120s)
  (ending, title, region, figures) = each(
    ("shire=12", "The Great Audit", "Shire 12 of 12", [20, 3, 13]),
    ("day=2027-03-02", "Heroncombe", "Land of 2027-03-02", [18, 2, 8]),
    ("uncharted=999999999", "Thistlemere", "Uncharted land", [12, 2, 8]),
    ("land={duck_pond_code}", "Duck Pond", "Handmade land", [8, 1, 8]),
  )
  tab = open_at("/?from=mail#{ending}")
  expect heading(tab) == [title, region]
    and account(tab) == figures
    and tab.address() == "/?from=mail"
  expect tab.count(css(".toast")) == 0
  tab.reload()
  expect heading(tab) == [title, region]
}

test "a link that's pasted into an open tab is like choosing its place in the atlas" {
  set_time_limit(120s)
  tab = open_game()
  travel(tab, "12. The Great Audit")
  blow(tab, "SWES")
  follow(tab, "uncharted=999999999")
  expect heading(tab)[0] == "Thistlemere" and account(tab) == [12, 2, 8]
  tab.click("Atlas")
  follow(tab, "day=2027-03-02")
  expect heading(tab)[0] == "Heroncombe" and account(tab) == [18, 2, 8]
  expect tab.count(css(".atlas")) == 0

  for opener in ["How to play", "Atlas"] {
    tab.click(role(:button, opener))
    follow(tab, "shire=12")
    expect account(tab) == [23, 3, 9] and tab.count(css("dialog")) == 0
    travel(tab, "1. A Fair Wind")
  }

  tab.reload()
  expect heading(tab)[0] == "A Fair Wind"
}

fn storage_of(tab: BrowserTab) -> List<(Text, Text?)> {
  tab.stored_keys(:local).map(key => (key, tab.stored(:local, key)))
}

test "a link that's refused says so, and changes nothing else" {
  set_time_limit(180s)
  tab = open_game()
  blow(tab, "E")
  tab.press("h")
  (stored, hint) = (storage_of(tab), news(tab))
  cut = [1, 4, 20, duck_pond_code.size - 1].map(size => "land={duck_pond_code[..size]}")
  others = ["shire=0", "shire=13", "day=2027-02-30", "uncharted=1000000000", "land="]
  for ending in cut + others.map(other => Text(other)) + ["land={hopeless_code()}"] {
    follow(tab, ending)
    expect tab.has_text(css(".toast"), "That link can't be opened.")
    expect account(tab) == [20, 0, 7] and news(tab) == hint
    expect storage_of(tab) == stored and tab.address() == "/"
    tab.click("Dismiss")
    wait(1s)
  }

  other = open_at("/#land={hopeless_code()}")
  expect other.has_text(css(".toast"), "That link can't be opened.")
  expect account(other) == [20, 0, 7] and storage_of(other) == stored
}

test "any other ending is ignored" {
  tab = open_at("/#shires=2")
  expect account(tab) == [24, 0, 8] and tab.address() == "/#shires=2"
  expect tab.count(css(".toast")) == 0
}

test "a link doesn't lose a game that only an earlier release's bookmark has" {
  tab = open_blank_tab()
  tab.store(:local, "shadow-tax.bookmark", `{"place":{"shire":0},"winds":["east"]}`)
  tab.visit("/#shire=12")
  tab.set_frame_rate(5)
  expect account(tab) == [20, 3, 13] and in_atlas(tab, ".days-left") == ["7 days left"]
}
