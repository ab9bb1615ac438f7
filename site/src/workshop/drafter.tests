// Steps that the workshop's tests share.
import test_tabs { BrowserTab, css, role }
import ../player { open_game }
import ../rules/samples { square_at }

pub fn enter(tab: BrowserTab) {
  tab.click(role(:button, "Atlas"))
  tab.click(css(".beyond span", text: "Make a land"))
}

pub fn open_workshop() -> BrowserTab {
  tab = open_game()
  enter(tab)
  tab
}

pub fn field(name: Str) -> Text { css("#field-{square_at(name).field()}") }

// Picks up a tool, and presses each of the named fields.
pub fn apply(tab: BrowserTab, tool: Str, names: Str) {
  tab.click(role(:radio, tool))
  for name in names.words() { tab.click(field(name)) }
}

pub fn undo(tab: BrowserTab) { tab.click(css(".workshop button", text: "Undo")) }

pub fn described(tab: BrowserTab, name: Str) -> Text { tab.name_of(field(name)) }

// The draft's name, days and bill.
pub fn summary(tab: BrowserTab) -> Text {
  "{tab.value("Name")}, {tab.value("Days")} days, {tab.texts(css(".starting-bill")).join("")}"
}

pub fn islands_in(tab: BrowserTab) -> List<Text> { tab.texts(css(".island")) }

// The grip that moves the island with this number.
pub fn handle(number: Int) -> Text { css(".islands li:nth-child({number}) button:not(.island, .icon)") }
