import test_tabs { BrowserTab, css }
import ./player { account, blow, open_game, travel }

with test_tabs

test "the last shire can be chosen and paid, and then leads back to the atlas" {
  tab = open_game()
  travel(tab, "12. The Great Audit")
  expect account(tab) == [20, 3, 13]
  blow(tab, "SWESWWENNWS")
  tab.click("Choose where next")
  expect tab.count(css(".place .won")) == 3 and tab.count(css("[aria-current=true] .won")) == 3
}

test "looking at the atlas doesn't disturb the game" {
  tab = open_game()
  blow(tab, "E")
  tab.click("Atlas")
  blow(tab, "E")
  tab.press("escape")
  travel(tab, "1. A Fair Wind")
  expect account(tab) == [20, 0, 7]
}

test "today's land is the same each time, and an uncharted one is new but outlasts a reload" {
  tab = open_game()
  today = visit(tab, "Today's land")
  first = visit(tab, "Somewhere uncharted")
  tab.reload()
  expect tab.screen() == first and first != today
  expect visit(tab, "Somewhere uncharted") != first
  expect visit(tab, "Today's land") == today
}

// Returns all that the page shows once it's there.
fn visit(tab: BrowserTab, label: Str) -> Text {
  tab.click("Atlas")
  tab.click(css(".beyond span", text: label))
  tab.screen()
}

test "each card shows its own shire's lakes" {
  tab = open_game()
  tab.click("Atlas")
  lakes = [1, 2].map(n => tab.count(css(".place:nth-child({n}) [fill='{color_of(:lake)}']")))
  expect lakes == [7, 6]
}
