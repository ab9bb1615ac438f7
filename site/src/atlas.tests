import test_tabs { BrowserTab, css, open_blank_tab, wait }
import ./player { account, blow, open_game, total_crowns, travel }

with test_tabs

test "the last shire can be chosen and paid, and then leads back to the atlas" {
  tab = open_game()
  travel(tab, "12. The Great Audit")
  expect account(tab) == [20, 3, 13]
  blow(tab, "SWESWWENNWS")
  tab.click("Choose where next")
  expect tab.count(css(".place .won")) == 3 and tab.count(css("[aria-current=true] .won")) == 3
}

test "looking at the atlas doesn't disturb the game" {
  tab = open_game()
  blow(tab, "E")
  tab.click("Atlas")
  blow(tab, "E")
  tab.press("escape")
  travel(tab, "1. A Fair Wind")
  expect account(tab) == [20, 0, 7]
}

test "looking at the atlas on tax day leaves the winds there to undo" {
  tab = open_game()
  blow(tab, "EEEENSNS")
  travel(tab, "1. A Fair Wind")
  expect tab.is_visible("It's tax day")
  tab.click("Undo")
  blow(tab, "N")
  expect tab.is_visible("Paid in full!")
}

test "choosing a shire that has just been paid starts it afresh" {
  tab = open_game()
  blow(tab, "EEEENN")
  travel(tab, "1. A Fair Wind")
  expect account(tab) == [24, 0, 8] and total_crowns(tab) == "3 of 36 crowns"
}

test "today's land is the same each time, and an uncharted one is new but outlasts a reload" {
  tab = open_game()
  today = visit(tab, "Today's land")
  first = visit(tab, "Somewhere uncharted")
  tab.reload()
  expect tab.screen() == first and first != today
  expect visit(tab, "Somewhere uncharted") != first
  expect visit(tab, "Today's land") == today
}

// The clock starts at 09:00 UTC on March 1, which is 23:00 on February 28 in Honolulu.
test "today's land and its crowns change at the player's own midnight" {
  tab = open_in("Pacific/Honolulu")
  _ = visit(tab, "Today's land")
  expect heading(tab) == ["Cloverford", "Land of 2027-02-28"] and account(tab) == [11, 0, 9]
  blow(tab, "SENNNEES")
  expect crowns_for_today(tab) == 3

  tab.hide()
  wait(1h)
  tab.show()
  expect crowns_for_today(tab) == 0
  _ = visit(tab, "Today's land")
  expect heading(tab) == ["Pennyfen", "Land of 2027-03-01"] and account(tab) == [31, 1, 10]
}

test "an atlas that's left open past midnight leads to the new day's land" {
  tab = open_in("Pacific/Honolulu")
  tab.click("Atlas")
  tab.hide()
  wait(1h)
  tab.show()
  tab.click(css(".beyond span", text: "Today's land"))
  expect heading(tab) == ["Pennyfen", "Land of 2027-03-01"]
}

// These zones reach midnight one, two and three hours after the clock starts.
test "an open atlas follows the player's calendar, however long ago it was opened" {
  set_time_limit(120s)
  (zone, hours, yesterday, today) = each(
    ("Pacific/Honolulu", 1, "2027-02-28", "2027-03-01"),
    ("Pacific/Auckland", 2, "2027-03-01", "2027-03-02"),
    ("Asia/Kamchatka", 3, "2027-03-01", "2027-03-02"),
  )
  tab = open_in(zone)
  crowns = `{"best":[[{"daily":"` + yesterday + `"},1],[{"daily":"` + today + `"},2]]}`
  tab.store(:local, "shadow-tax.honors", crowns)
  tab.click("Atlas")
  tab.hide()
  wait(1h * hours - 1m)
  expect tab.count(css(".beyond .won")) == 1
  wait(2m)
  tab.show()
  expect tab.count(css(".beyond .won")) == 2
  tab.click(css(".beyond span", text: "Today's land"))
  expect heading(tab)[1] == "Land of {today}"
}

test "the atlas shows the crowns won in today's land, apart from the shires'" {
  tab = open_game()
  blow(tab, "EEEENN")
  expect crowns_for_today(tab) == 0
  _ = visit(tab, "Today's land")
  tab.click("Hint")
  blow(tab, "SNWSNWWW")
  expect crowns_for_today(tab) == 2

  travel(tab, "2. Horseshoe Lake")
  tab.reload()
  expect crowns_for_today(tab) == 2 and total_crowns(tab) == "3 of 36 crowns"
}

fn open_in(time_zone: Str) -> BrowserTab {
  tab = open_blank_tab()
  tab.set_time_zone(time_zone)
  tab.visit("/")
  tab.set_frame_rate(5)
  tab
}

fn heading(tab: BrowserTab) -> List<Text> { tab.texts(css(".brief header > *")) }

fn crowns_for_today(tab: BrowserTab) -> Int {
  tab.click("Atlas")
  crowns = tab.count(css(".beyond .won"))
  tab.click("Close")
  crowns
}

// Returns all that the page shows once it's there.
fn visit(tab: BrowserTab, label: Str) -> Text {
  tab.click("Atlas")
  tab.click(css(".beyond span", text: label))
  tab.screen()
}

test "each card shows its own shire's lakes" {
  tab = open_game()
  tab.click("Atlas")
  lakes = [1, 2].map(n => tab.count(css(".place:nth-child({n}) [fill='{color_of(:lake)}']")))
  expect lakes == [7, 6]
}
