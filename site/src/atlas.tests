import json
import test_tabs { BrowserTab, TabStorageArea, becomes_true, css, wait }
import ./player {
  account, blow, follow, heading, in_atlas, lakes_on, open_game, press_forget, total_crowns, travel,
  travel_today,
}
import ./rules/samples { duck_pond_code }
import ./rules/visit { Bookmark }

with test_tabs

test "the last shire can be chosen and paid, and then leads back to the atlas" {
  tab = open_game()
  travel(tab, "12. The Great Audit")
  expect account(tab) == [20, 3, 13]
  blow(tab, "SWESWWENNWS")
  tab.click("Choose where next")
  expect tab.count(css(".place .won")) == 3 and tab.count(css("[aria-current=true] .won")) == 3
}

test "looking at the atlas doesn't disturb the game" {
  tab = open_game()
  blow(tab, "E")
  tab.click("Atlas")
  blow(tab, "E")
  tab.press("escape")
  travel(tab, "1. A Fair Wind")
  expect account(tab) == [20, 0, 7]
}

test "looking at the atlas on tax day leaves the winds there to undo" {
  tab = open_game()
  blow(tab, "EEEENSNS")
  travel(tab, "1. A Fair Wind")
  expect tab.is_visible("It's tax day")
  tab.click("Undo")
  blow(tab, "N")
  expect tab.is_visible("Paid in full!")
}

test "choosing a shire that has just been paid starts it afresh" {
  tab = open_game()
  blow(tab, "EEEENN")
  travel(tab, "1. A Fair Wind")
  expect account(tab) == [24, 0, 8] and total_crowns(tab) == "3 of 36 crowns"
}

test "today's land is the same each time, and an uncharted one is new but outlasts a reload" {
  tab = open_game()
  today = visit(tab, "Today's land")
  first = visit(tab, "Somewhere uncharted")
  tab.reload()
  expect tab.screen() == first and first != today
  expect visit(tab, "Somewhere uncharted") != first
  expect visit(tab, "Today's land") == today
}

// The clock starts at 09:00 UTC on March 1, which is 23:00 on February 28 in Honolulu.
test "today's land and its crowns change at the player's own midnight" {
  tab = open_game(time_zone: "Pacific/Honolulu")
  _ = visit(tab, "Today's land")
  expect heading(tab) == ["Cloverford", "Land of 2027-02-28"] and account(tab) == [11, 0, 9]
  blow(tab, "SENNNEES")
  expect crowns_for_today(tab) == 3

  tab.hide()
  wait(1h)
  tab.show()
  expect crowns_for_today(tab) == 0
  _ = visit(tab, "Today's land")
  expect heading(tab) == ["Pennyfen", "Land of 2027-03-01"] and account(tab) == [31, 1, 10]
}

test "an atlas that's left open past midnight leads to the new day's land" {
  tab = open_game(time_zone: "Pacific/Honolulu")
  tab.click("Atlas")
  tab.hide()
  wait(1h)
  tab.show()
  tab.click(css(".beyond span", text: "Today's land"))
  expect heading(tab) == ["Pennyfen", "Land of 2027-03-01"]
}

// These zones reach midnight one, two and three hours after the clock starts.
test "an open atlas follows the player's calendar, however long ago it was opened" {
  set_time_limit(120s)
  (zone, hours, yesterday, today) = each(
    ("Pacific/Honolulu", 1, "2027-02-28", "2027-03-01"),
    ("Pacific/Auckland", 2, "2027-03-01", "2027-03-02"),
    ("Asia/Kamchatka", 3, "2027-03-01", "2027-03-02"),
  )
  tab = open_game(time_zone: zone)
  crowns = `{"best":[[{"daily":"` + yesterday + `"},1],[{"daily":"` + today + `"},2]]}`
  tab.store(:local, "shadow-tax.honors", crowns)
  tab.click("Atlas")
  tab.hide()
  wait(1h * hours - 1m)
  expect tab.count(css(".beyond .won")) == 1
  wait(2m)
  tab.show()
  expect tab.count(css(".beyond .won")) == 2
  tab.click(css(".beyond span", text: "Today's land"))
  expect heading(tab)[1] == "Land of {today}"
}

test "the atlas shows the crowns won in today's land, apart from the shires'" {
  tab = open_game()
  blow(tab, "EEEENN")
  expect crowns_for_today(tab) == 0
  _ = visit(tab, "Today's land")
  tab.click("Hint")
  blow(tab, "SNWSNWWW")
  expect crowns_for_today(tab) == 2

  travel(tab, "2. Horseshoe Lake")
  tab.reload()
  expect crowns_for_today(tab) == 2 and total_crowns(tab) == "3 of 36 crowns"
}

fn crowns_for_today(tab: BrowserTab) -> Int {
  tab.click("Atlas")
  crowns = tab.count(css(".beyond .won"))
  tab.click("Close")
  crowns
}

// Returns all that the page shows once it's there.
fn visit(tab: BrowserTab, label: Str) -> Text {
  tab.click("Atlas")
  tab.click(css(".beyond span", text: label))
  tab.screen()
}

test "each card shows its own shire's lakes" {
  tab = open_game()
  tab.click("Atlas")
  lakes = [1, 2].map(n => lakes_on(tab, ".place:nth-child({n})").size)
  expect lakes == [7, 6]
}

fn unfinished_shires(tab: BrowserTab) -> List<Text> { in_atlas(tab, ".place:has(.days-left)") }

test "a new tab's atlas has the days left in each shire, and the winds are there to undo" {
  closed = open_game()
  travel(closed, "12. The Great Audit")
  blow(closed, "SWES")
  travel(closed, "1. A Fair Wind")
  blow(closed, "E")
  closed.close()

  tab = open_game()
  expect unfinished_shires(tab) == ["1. A Fair Wind 7 days left", "12. The Great Audit 9 days left"]
  expect in_atlas(tab, ".far-land").is_empty()
  travel(tab, "12. The Great Audit")
  expect account(tab) == [23, 3, 9]
  tab.click("Undo")
  expect account(tab) == [21, 3, 10]
}

test "a game is kept on tax day, until it's restarted" {
  tab = open_game()
  blow(tab, "EWEWEWEW")
  travel(tab, "2. Horseshoe Lake")
  expect unfinished_shires(tab) == ["1. A Fair Wind 0 days left"]
  travel(tab, "1. A Fair Wind")
  expect tab.is_visible("It's tax day") and account(tab) == [24, 0, 0]
  tab.click("Restart")
  travel(tab, "2. Horseshoe Lake")
  expect unfinished_shires(tab).is_empty()
}

test "undoing every wind ends a game, unless it has had a hint" {
  tab = open_game()
  takes_hint = each(true, false)
  blow(tab, "E")
  if takes_hint { tab.click("Hint") }
  tab.click("Undo")
  expect unfinished_shires(tab) == if takes_hint { ["1. A Fair Wind 8 days left"] } else { [] }
}

test "an open atlas follows another tab's play" {
  tab = open_game()
  tab.click("Atlas")
  blow(open_game(), "E")
  expect becomes_true(2s, () => tab.texts(css(".days-left")) == ["7 days left"])
}

test "an unfinished daily land moves to the list the next day, and leaves it once it's paid" {
  set_time_limit(120s)
  tab = open_game(time_zone: "Pacific/Auckland")
  travel_today(tab)
  blow(tab, "SN")
  travel(tab, "1. A Fair Wind")
  expect in_atlas(tab, ".beyond .days-left") == ["8 days left"]
  expect in_atlas(tab, ".far-land").is_empty()

  tab.hide()
  wait(2h)
  tab.show()
  travel_today(tab)
  expect heading(tab)[0] == "Heroncombe" and account(tab) == [18, 2, 8]
  expect in_atlas(tab, ".beyond .days-left").is_empty()
  expect in_atlas(tab, ".far-land") == ["Pennyfen 2027-03-01 8 days left"]
  tab.click("Atlas")
  tab.click(css(".far-land"))
  expect account(tab) == [36, 1, 8]
  blow(tab, "WSNWWW")
  expect tab.is_visible("Paid in full!") and in_atlas(tab, ".far-land").is_empty()
}

test "uncharted lands are listed last played first, and opening one doesn't move it" {
  set_time_limit(120s)
  tab = open_game()
  var titles = List<Text>()
  for _ in 0..3 {
    _ = visit(tab, "Somewhere uncharted")
    tab.press("h")
    titles.insert(0, heading(tab)[0])
  }

  expect Set.of(titles).size == 3
  tab.click("Atlas")
  tab.click(css(".far-land strong", text: titles[2]))
  tab.reload()
  expect in_atlas(tab, ".far-land strong") == titles
  tab.press("h")
  tab.click(css(".advised"))
  expect in_atlas(tab, ".far-land strong") == [titles[2], titles[0], titles[1]]
}

fn open_thistlemere() -> BrowserTab {
  open_game(stored: [(:local, "shadow-tax.bookmark", `{"place":{"uncharted":999999999}}`)])
}

test "Forget drops one game and leaves its crowns, and the land being played has none" {
  set_time_limit(120s)
  tab = open_game(time_zone: "Pacific/Honolulu")
  travel_today(tab)
  blow(tab, "SENNNEES")
  tab.click("Undo")
  tab.hide()
  wait(1h)
  tab.show()
  expect in_atlas(tab, ".far-lands li") == ["Cloverford 2027-02-28 2 days left"]

  _ = visit(tab, "Somewhere uncharted")
  tab.press("h")
  press_forget(tab, "Cloverford")
  tab.reload()
  expect in_atlas(tab, ".far-land strong") == heading(tab)[..1]
  win = `{"place":{"daily":"2027-02-28"},"crowns":3}`
  expect tab.stored_file("shadow-tax.wins/{win}")?.text() == win
}

test "a forgotten game stays only in the tab that's playing it, until that tab changes it" {
  set_time_limit(120s)
  (playing, other) = (open_thistlemere(), open_game())
  travel(other, "1. A Fair Wind")
  blow(playing, "ESN")
  press_forget(other, "Thistlemere")

  playing.reload()
  expect account(playing) == [13, 2, 5] and account(open_game())[2] == 8
  expect in_atlas(other, ".far-land").is_empty()
  blow(playing, "N")
  expect in_atlas(other, ".far-land") == ["Thistlemere No. 999999999 4 days left"]
}

// A search for any of these lands would find another name.
test "a hundred lands are listed from what was saved, and a double click forgets just one" {
  set_time_limit(120s)
  var stored = List<(TabStorageArea, Text, Text)>()
  for seed in 0..100 {
    place = Place.uncharted(seed)
    bookmark = Bookmark { place, had_hint: true }
    entry = Entry { bookmark, turn: 100 - seed, title: "Land {seed}", days_left: 8 }
    stored.push((:local, "shadow-tax.game/{json.encode(place)}", json.encode(entry)))
  }

  tab = open_game(stored: stored)
  tab.click("Atlas")
  titles = List.filled_by(100, seed => "Land {seed}")
  expect tab.texts(css(".far-land strong")) == titles
  expect tab.texts(css(".far-land strong + small")) == List.filled_by(100, seed => "No. {seed}")
  tab.double_click("Forget Land 0")
  expect tab.texts(css(".far-land strong")) == titles[1..]
}

test "after Forget, the arrow keys still don't reach the game behind the atlas" {
  tab = open_thistlemere()
  blow(tab, "E")
  travel(tab, "1. A Fair Wind")
  tab.click("Atlas")
  tab.press_in("Forget Thistlemere", "enter")
  blow(tab, "E")
  tab.press("escape")
  expect account(tab) == [24, 0, 8]
}

test "Forget leaves every other game, in every kind of place" {
  set_time_limit(180s)
  tab = open_game()
  blow(tab, "E")
  follow(tab, "shire=12&winds=SWES")
  follow(tab, "uncharted=999999999&winds=ES")
  follow(tab, "land={duck_pond_code}&winds=ES")
  follow(tab, "day=2027-03-01&winds=SNW")
  for title in ["Thistlemere", "Duck Pond"] { press_forget(tab, title) }

  tab.reload()
  expect account(tab) == [37, 1, 7] and in_atlas(tab, ".far-land, .handmade .place").is_empty()
  expect unfinished_shires(tab) == ["1. A Fair Wind 7 days left", "12. The Great Audit 9 days left"]
  expect in_atlas(tab, ".beyond .days-left") == ["7 days left"]
  travel(tab, "1. A Fair Wind")
  expect account(tab) == [20, 0, 7]
  travel(tab, "12. The Great Audit")
  expect account(tab) == [23, 3, 9]
}

test "a link moves an unfinished land in the list only if its winds are taken" {
  set_time_limit(120s)
  tab = open_game("/#uncharted=999999999&winds=ES")
  follow(tab, "day=2027-02-28&winds=S")
  listed = in_atlas(tab, ".far-land")
  expect listed == ["Cloverford 2027-02-28 8 days left", "Thistlemere No. 999999999 6 days left"]

  follow(tab, "uncharted=999999999&winds=E")
  tab.click("Keep mine")
  expect account(tab) == [21, 2, 6] and in_atlas(tab, ".far-land") == listed

  follow(tab, "uncharted=999999999&winds=E")
  tab.click("Use the link's")
  expect account(tab) == [16, 2, 7]
  expect in_atlas(tab, ".far-land") == ["Thistlemere No. 999999999 7 days left", listed[0]]
}

// The new tab has to read every saved game before it saves the link's.
test "a link's winds that open a new tab put their land first in the list" {
  set_time_limit(120s)
  blow(open_game("/#uncharted=999999999"), "ES")
  tab = open_game("/#day=2027-02-28&winds=S")
  expect in_atlas(tab, ".far-land strong") == ["Cloverford", "Thistlemere"]
}
