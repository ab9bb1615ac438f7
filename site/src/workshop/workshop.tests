import test_tabs { BrowserTab, TestColor, becomes_true, css }
import ../player { account, blow, open_game }
import ../rules/samples { square_at }
import ./drafter { apply, described, enter, field, open_workshop, summary, undo }

with test_tabs

const blank_summary = ", 8 days, bill 0"

// The color near a field's northeast corner, which is clear of plants, tokens and coins.
fn color_on(tab: BrowserTab, canvas: Str, name: Str) -> TestColor {
  (square, unit) = (square_at(name), tab.bounding_box(css(canvas)).width / 9.0)
  tab.color_at(css(canvas), (F64(square.x) + 0.6) * unit, (F64(square.y) + 0.1) * unit)
}

test "any field can be painted with any crop, and the draft outlasts a reload" {
  set_time_limit(120s)
  tab = open_workshop()
  expect summary(tab) == blank_summary
  apply(tab, "Lake", "A1 I7 E4")
  for (crop, name) in [("Wheat", "I1"), ("Orchard", "A7"), ("Tulips", "B2"), ("Pasture", "E4")] {
    apply(tab, crop, name)
  }

  expect color_on(tab, "#draft-land", "I7") == TestColor { r: 0x5c, g: 0xb8, b: 0xe6, a: 255 }
  tab.type("Name", "Patchwork")
  tab.type("Days", "13")
  tab.reload()
  enter(tab)
  expect summary(tab) == "Patchwork, 13 days, bill 0"
  expect ["A1", "I7", "I1", "A7", "B2", "E4"].map(name => described(tab, name))
    == ["A1, Lake", "I7, Lake", "I1, Wheat", "A7, Orchard", "B2, Tulips", "E4, Pasture"]
  undo(tab)
  expect summary(tab) == "Patchwork, 13 days, bill 0"
}

test "a copy is of the land as it starts, and Undo takes back each edit and each replacement" {
  set_time_limit(120s)
  tab = open_game()
  blow(tab, "E")
  enter(tab)
  for key in ["a", "b"] { tab.press_in("Name", key) }

  tab.click("Copy the land being played")
  expect summary(tab) == "A Fair Wind, 8 days, bill 24"
  expect ["A4", "B4", "E5", "F5"].map(name => color_on(tab, "#draft-shadows", name).a)
    == [0, 204, 204, 0]
  expect described(tab, "C5") == "C5, Wheat, Castle, Village, Village's sail in shade"

  // The second press changes nothing, so it isn't an edit.
  apply(tab, "Lake", "E5 E5")
  tab.type("Days", "3")
  tab.click("Start blank")
  expect summary(tab) == blank_summary and color_on(tab, "#draft-shadows", "B4").a == 0
  tab.click("Close")
  enter(tab)
  for earlier in [
    "A Fair Wind, 3 days, bill 19", "A Fair Wind, 8 days, bill 19", "A Fair Wind, 8 days, bill 24",
    "ab, 8 days, bill 0", blank_summary, blank_summary,
  ] {
    undo(tab)
    expect summary(tab) == earlier
  }
}

test "no key in the workshop reaches the game behind it" {
  tab = open_game()
  blow(tab, "E")
  enter(tab)
  for target in [field("A1"), css(".workshop h2"), css(".workshop button", text: "Undo")] {
    tab.click(target)
    for key in ["right", "z", "r", "h"] { tab.press(key) }
  }

  tab.press("escape")
  expect account(tab) == [20, 0, 7] and tab.count(css(".advised, .urgent")) == 0
}

test "two tabs share the draft, and neither's Undo wipes out the other's edit" {
  set_time_limit(120s)
  (first, second) = (open_workshop(), open_workshop())
  apply(first, "Lake", "A1")
  expect becomes_true(2s, () => described(second, "A1") == "A1, Lake")
  apply(second, "Wheat", "B1")
  expect becomes_true(2s, () => described(first, "B1") == "B1, Wheat")
  undo(first)
  expect described(first, "A1") == "A1, Lake" and described(first, "B1") == "B1, Wheat"
}

test "a draft that can't be read gives way to a blank one" {
  damaged = `{"name":"?","days":8,"land":{"crops":[]},"pieces":[]}`
  tab = open_game(stored: [(:local, "shadow-tax.draft", damaged)])
  enter(tab)
  expect summary(tab) == blank_summary
}

test "while storage is full, the draft can still be edited" {
  tab = open_workshop()
  tab.set_storage_full(true)
  apply(tab, "Lake", "A1 B1")
  undo(tab)
  expect described(tab, "A1") == "A1, Lake" and described(tab, "B1") == "B1, Pasture"
}
