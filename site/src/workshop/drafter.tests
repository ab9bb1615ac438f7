// Steps that the workshop's tests share.
import json
import test_tabs { BrowserTab, css, role, wait }
import ../player { open_game }
import ../rules/draft { Draft }
import ../rules/samples { duck_pond, square_at }

pub fn enter(tab: BrowserTab) {
  tab.click(role(:button, "Atlas"))
  tab.click(css(".beyond span", text: "Make a land"))
}

pub fn open_workshop() -> BrowserTab {
  tab = open_game()
  enter(tab)
  tab
}

pub fn field(name: Str) -> Text { css("#field-{square_at(name).field()}") }

// Picks up a tool, and presses each of the named fields.
pub fn apply(tab: BrowserTab, tool: Str, names: Str) {
  tab.click(role(:radio, tool))
  for name in names.words() { tab.click(field(name)) }
}

pub fn undo(tab: BrowserTab) { tab.click(css(".workshop button", text: "Undo")) }

pub fn described(tab: BrowserTab, name: Str) -> Text { tab.name_of(field(name)) }

// The draft's name, days and bill.
pub fn summary(tab: BrowserTab) -> Text {
  "{tab.value("Name")}, {tab.value("Days")} days, bill {tab.texts(css(".starting-bill b")).join("")}"
}

pub fn islands_in(tab: BrowserTab) -> List<Text> { tab.texts(css(".island")) }

// The grip that moves the island with this number.
pub fn handle(number: Int) -> Text {
  css(".islands li:nth-child({number}) button:not(.island, .icon)")
}

// Draws an island on the named fields. The first of them gets the sail.
pub fn raise(tab: BrowserTab, names: Str) {
  tab.click("Add an island")
  for name in names.words() { tab.click(field(name)) }

  apply(tab, "Sail", names[..2])
}

// Puts Duck Pond in the workshop, and leaves the first shire being played.
pub fn open_on_duck_pond() -> BrowserTab {
  tab = open_game(stored: [(:local, "shadow-tax.draft", json.encode(Draft.copy_of(duck_pond)))])
  enter(tab)
  tab
}

pub fn report(tab: BrowserTab) -> List<Text> { tab.texts(css(".report p")) }

// Presses Survey or Play, and returns what the workshop says once the navigator is back.
pub fn ask(tab: BrowserTab, button: Str) -> List<Text> {
  tab.click(button)
  wait(200ms)
  report(tab)
}
