import test_tabs { BrowserTab, TabStorageArea, css, role, wait }
import ./player {
  account, blow, first_shire_key, follow, handmade_lands, heading, in_atlas, news, open_game,
  total_crowns, travel,
}
import ./rules/samples { duck_pond_code, hopeless_code }

with test_tabs

const question = "Give up your game?"

test "a link opens its place in a new tab, and its ending leaves the address" {
  set_time_limit(120s)
  (ending, title, region, figures) = each(
    ("shire=12", "The Great Audit", "Shire 12 of 12", [20, 3, 13]),
    ("day=2027-03-02", "Heroncombe", "Land of 2027-03-02", [18, 2, 8]),
    ("uncharted=999999999", "Thistlemere", "Uncharted land", [12, 2, 8]),
    ("land={duck_pond_code}", "Duck Pond", "Handmade land", [8, 1, 8]),
  )
  tab = open_game("/?from=mail#{ending}")
  expect heading(tab) == [title, region]
    and account(tab) == figures
    and tab.address() == "/?from=mail"
  expect tab.count(css(".toast")) == 0
  tab.reload()
  expect heading(tab) == [title, region]
}

test "a link that's pasted into an open tab is like choosing its place in the atlas" {
  set_time_limit(120s)
  tab = open_game()
  travel(tab, "12. The Great Audit")
  blow(tab, "SWES")
  follow(tab, "uncharted=999999999")
  expect heading(tab)[0] == "Thistlemere" and account(tab) == [12, 2, 8]
  tab.click("Atlas")
  follow(tab, "day=2027-03-02")
  expect heading(tab)[0] == "Heroncombe" and account(tab) == [18, 2, 8]
  expect tab.count(css(".atlas")) == 0

  for opener in ["How to play", "Atlas"] {
    tab.click(role(:button, opener))
    follow(tab, "shire=12")
    expect account(tab) == [23, 3, 9] and tab.count(css("dialog")) == 0
    travel(tab, "1. A Fair Wind")
  }

  tab.reload()
  expect heading(tab)[0] == "A Fair Wind"
}

fn storage_of(tab: BrowserTab) -> List<(Text, Text?)> {
  tab.stored_keys(:local).map(key => (key, tab.stored(:local, key)))
}

test "a link that's refused says so, and changes nothing else" {
  set_time_limit(180s)
  tab = open_game()
  blow(tab, "E")
  tab.press("h")
  (stored, hint) = (storage_of(tab), news(tab))
  cut = [1, 4, 20, duck_pond_code.size - 1].map(size => "land={duck_pond_code[..size]}")
  others = ["shire=0", "shire=13", "day=2027-02-30", "uncharted=1000000000", "land="]
  for ending in cut + others.map(other => Text(other)) + ["land={hopeless_code()}"] {
    follow(tab, ending)
    expect tab.has_text(css(".toast"), "That link can't be opened.")
    expect account(tab) == [20, 0, 7] and news(tab) == hint
    expect storage_of(tab) == stored and tab.address() == "/"
    tab.click("Dismiss")
    wait(1s)
  }

  other = open_game("/#land={hopeless_code()}")
  expect other.has_text(css(".toast"), "That link can't be opened.")
  expect account(other) == [20, 0, 7] and storage_of(other) == stored
}

test "an address whose ending isn't a link's is ignored" {
  tab = open_game("/#shires=2")
  expect account(tab) == [24, 0, 8] and tab.address() == "/#shires=2"
  expect tab.count(css(".toast")) == 0
}

test "a link doesn't lose a game that only an earlier release's bookmark has" {
  bookmark = `{"place":{"shire":0},"winds":["east"]}`
  tab = open_game("/#shire=12", stored: [(:local, "shadow-tax.bookmark", bookmark)])
  expect account(tab) == [20, 3, 13] and in_atlas(tab, ".days-left") == ["7 days left"]
}

test "a link's winds outlast a reload, and can be undone back to the start" {
  tab = open_game("/#shire=12&winds=SWES")
  expect account(tab) == [23, 3, 9] and tab.address() == "/"
  tab.reload()
  expect account(tab) == [23, 3, 9]
  for figures in [[21, 3, 10], [10, 3, 11], [19, 3, 12], [20, 3, 13]] {
    tab.click("Undo")
    expect account(tab) == figures
  }
}

test "a link's winds count as days used, and not as a hint" {
  tab = open_game("/#shire=2&winds=NE")
  expect account(tab) == [9, 0, 4]
  blow(tab, "ES")
  expect tab.texts(css(".verdict p")) == ["You took 4 days, with no hints. The navigator took 4."]
  expect tab.count(css(".verdict .won")) == 3

  // A game that's paid isn't unfinished, and its crowns stay.
  follow(tab, "shire=2&winds=N")
  expect account(tab) == [7, 0, 5] and total_crowns(tab) == "3 of 36 crowns"
}

test "a link's position shows through any dialog, and is then its place's unfinished game" {
  set_time_limit(120s)
  tab = open_game()
  tab.click(role(:button, each("How to play", "Atlas")))
  follow(tab, "shire=1&winds=EE")
  expect account(tab) == [18, 0, 6] and tab.count(css("dialog")) == 0
  expect account(open_game()) == [18, 0, 6]
  travel(tab, "2. Horseshoe Lake")
  expect in_atlas(tab, ".days-left") == ["6 days left"]
  travel(tab, "1. A Fair Wind")
  expect account(tab) == [18, 0, 6]
}

test "a link is refused whole if its place or any of its winds is" {
  set_time_limit(180s)
  tab = open_game()
  travel(tab, "2. Horseshoe Lake")
  blow(tab, "N")
  stored = storage_of(tab)
  endings: List<Text> = [
    "shire=13&winds=E",
    "shire=1&winds=",
    "shire=1&winds=e",
    "shire=1&winds=EX",
    "shire=1&winds=WW",
    "shire=1&winds=EWEWEWEWE",
    "shire=1&winds=EEEENN",
    "shire=1&winds=EEEENNS",
    "shire=2&winds=NEES",
    "land={duck_pond_code}&winds=WW",
    "land={hopeless_code()}&winds=E",
  ]
  for ending in endings {
    follow(tab, ending)
    expect tab.has_text(css(".toast"), "That link can't be opened.")
    expect account(tab) == [7, 0, 5] and storage_of(tab) == stored and tab.address() == "/"
    tab.click("Dismiss")
    wait(1s)
  }

  expect handmade_lands(tab).is_empty()
}

test "a link's winds don't change an unfinished game, even after a reload" {
  set_time_limit(180s)
  (key, figures) = each(("right", [20, 0, 7]), ("h", [24, 0, 8]))
  tab = open_game()
  tab.press(key)
  kept = tab.stored(:local, first_shire_key)
  if each(true, false) { travel(tab, "2. Horseshoe Lake") }
  follow(tab, "shire=1&winds=EE")
  expect account(tab) == figures and tab.is_visible(question)
  tab.reload()
  expect account(tab) == figures
    and kept is not none
    and tab.stored(:local, first_shire_key) == kept
}

test "a link's winds don't change an unfinished game that only this tab has, or only another" {
  set_time_limit(120s)
  (first, second) = (open_game(), open_game())
  blow(second, "E")
  kept = second.stored(:local, first_shire_key)
  follow(first, "shire=1&winds=EE")
  expect account(first) == [20, 0, 7] and first.stored(:local, first_shire_key) == kept

  third = open_game()
  third.press("r")
  expect in_atlas(third, ".days-left").is_empty()
  follow(second, "shire=1&winds=EE")
  expect account(second) == [20, 0, 7]
}

test "a link's winds don't change a game that only an earlier release's bookmark has" {
  (area, key) = each(
    (TabStorageArea.local, "shadow-tax.bookmark"),
    (TabStorageArea.session, "shadow-tax.tab-bookmark"),
  )
  bookmark = `{"place":{"shire":0},"winds":["east"]}`
  tab = open_game("/#shire=1&winds=EE", stored: [(area, key, bookmark)])
  expect account(tab) == [20, 0, 7]
}

test "a link to my own winds doesn't forgive my hint" {
  tab = open_game()
  blow(tab, "EEEEN")
  tab.press("h")
  follow(tab, "shire=1&winds=EEEEN")
  expect not tab.is_visible(question)
  blow(tab, "N")
  expect tab.count(css(".verdict .won")) == 2
}

test "an unfinished game is given up for a link's winds only if the player says so" {
  set_time_limit(180s)
  tab = open_game()
  blow(tab, "E")
  tab.press("h")
  for key in ["escape", "enter"] {
    follow(tab, "shire=1&winds=EEEEN")
    blow(tab, "E")
    expect tab.is_focused("Keep mine")
    tab.press(key)
    expect account(tab) == [20, 0, 7] and not tab.is_visible(question)
  }

  follow(tab, "shire=1&winds=EEEEN")
  tab.click("Use the link's")
  expect tab.count(css(".urgent")) == 0 and in_atlas(tab, ".days-left") == ["3 days left"]
  tab.reload()
  blow(tab, "N")
  expect tab.texts(css(".verdict p")) == ["You took 6 days, with no hints. The navigator took 6."]
}

test "the question about giving up a game goes with the next link, and the game stays" {
  set_time_limit(120s)
  tab = open_game()
  blow(tab, "E")
  for (ending, days_left) in [("shire=1&winds=WW", 7), ("shire=2", 6)] {
    follow(tab, "shire=1&winds=EEE")
    follow(tab, ending)
    expect account(tab)[2] == days_left and not tab.is_visible(question)
  }

  for winds in ["EEE", "EE"] { follow(tab, "shire=1&winds={winds}") }

  tab.click("Use the link's")
  expect account(tab) == [18, 0, 6] and not tab.is_visible(question)
}

// Both tabs open at the start of shire 1. The other then plays, and this one is returned.
fn idle_beside(winds: Str, takes_hint: Bool = false) -> BrowserTab {
  (idle, other) = (open_game(), open_game())
  blow(other, winds)
  if takes_hint { other.press("h") }
  other.close()
  idle
}

test "an idle tab is asked about the game that its place keeps, and is left in that game" {
  set_time_limit(180s)
  tab = idle_beside("EEEEN")
  follow(tab, "shire=1&winds=EE")
  expect tab.is_visible(question) and account(tab) == [3, 0, 3]
  match each("keep", "escape", "reload") {
    "keep" => tab.click("Keep mine")
    "escape" => tab.press("escape")
    else => tab.reload()
  }

  expect not tab.is_visible(question) and account(tab) == [3, 0, 3]
  tab.reload()
  expect account(tab) == [3, 0, 3]
  tab.click("Undo")
  expect account(tab) == [11, 0, 4]
}

test "an idle tab can give up the game that its place keeps" {
  tab = idle_beside("EEEEN")
  follow(tab, "shire=1&winds=EE")
  tab.click("Use the link's")
  expect account(tab) == [18, 0, 6] and in_atlas(tab, ".days-left") == ["6 days left"]
}

test "a link to the winds that its place keeps asks nothing, and the hint still counts" {
  tab = idle_beside("EE", takes_hint: true)
  follow(tab, "shire=1&winds=EE")
  expect not tab.is_visible(question) and account(tab) == [18, 0, 6]
  blow(tab, "EENN")
  expect tab.count(css(".verdict .won")) == 2
}

test "the atlas and a plain link give the place's game, unless the tab has one of its own" {
  set_time_limit(180s)
  (own_winds, figures) = each(("", [3, 0, 3]), ("E", [20, 0, 7]))
  (tab, other) = (open_game(), open_game())
  blow(tab, own_winds)
  blow(other, "EEEEN")
  if each(true, false) { travel(tab, "1. A Fair Wind") } else { follow(tab, "shire=1") }
  expect account(tab) == figures
  follow(tab, "shire=1&winds=EE")
  tab.click("Keep mine")
  expect account(tab) == figures
}

test "a game shows behind the question about giving it up, though another dialog was open" {
  set_time_limit(120s)
  tab = open_game()
  blow(tab, "E")
  tab.click(role(:button, each("How to play", "Atlas")))
  follow(tab, "shire=1&winds=EE")
  expect tab.is_visible(question) and tab.count(css("dialog")) == 1
}

test "a game that's given up for a link's winds stays given up in a new tab" {
  set_time_limit(120s)
  closed = open_game()
  blow(closed, "E")
  closed.press("h")
  follow(closed, "shire=1&winds=EEEEN")
  closed.click("Use the link's")
  closed.close()

  tab = open_game()
  expect account(tab) == [3, 0, 3] and in_atlas(tab, ".days-left") == ["3 days left"]
  blow(tab, "N")
  expect tab.is_visible("Paid in full!") and tab.count(css(".verdict .won")) == 3
}

test "a link's position ends a notice" {
  tab = open_game("/#shire=6")
  blow(tab, "W")
  expect account(tab) == [31, 2, 10] and news(tab).starts_with("Blowing west would carry")
  follow(tab, "shire=6&winds=E")
  expect not tab.is_visible(question) and account(tab) == [21, 2, 9]
  expect news(tab) == "The Village's sail is in shadow, so the next wind will leave it behind."
}
