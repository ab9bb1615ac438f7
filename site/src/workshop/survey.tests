import test_tabs { BrowserTab, css, wait }
import ../player {
  account, blow, expect_apart, expect_in_sight, handmade_lands, heading, open_game, sideways_phone,
  travel,
}
import ../rules/samples { duck_pond_code }
import ./drafter { apply, ask, enter, open_on_duck_pond, raise, report, summary, undo }

with test_tabs

test "Survey and Play refuse a draft that isn't sound, each time with its reason" {
  set_time_limit(180s)
  button = each("Survey", "Play")
  tab = open_on_duck_pond()
  tab.click(css(".island strong", text: "Island 2 (Village)"))
  apply(tab, "Squares", "D5")
  expect ask(tab, button) == ["Island 2 (Village) has squares that aren't joined edge to edge."]
  undo(tab)
  apply(tab, "Sail", "B3")
  expect ask(tab, button) == ["Island 2 (Village) has a sail that isn't on one of its squares."]
  undo(tab)
  tab.type("Name", "   ")
  expect ask(tab, button) == ["The land needs a name."]
  undo(tab)
  apply(tab, "Pasture", "F3 G3 F4 C4")
  tab.click("Remove island 2")
  expect ask(tab, button) == ["The navigator can't get the bill below 3 by tax day."]

  tab.click("Start blank")
  tab.type("Name", "Nowhere")
  expect ask(tab, button) == ["The land needs an island."]
  tab.type("Name", "x".repeat(25))
  tab.click("Add an island")
  expect ask(tab, button)
    == ["The name can have at most 24 characters.", "Island 1 (Crag) has no squares."]
  tab.click("Close")
  expect account(tab) == [24, 0, 8] and handmade_lands(tab).is_empty()
}

test "a survey stays until the next edit, even one that's undone" {
  tab = open_on_duck_pond()
  found = ask(tab, "Survey")
  expect found == ["The treasury is 1, and the navigator takes 6 days."]
  apply(tab, "Lake", "F3")
  tab.click("Close")
  enter(tab)
  expect report(tab) == found
  apply(tab, "Lake", "A1")
  expect report(tab).is_empty()
  undo(tab)
  expect report(tab).is_empty()
}

test "an edit doesn't wait for the navigator, whose answer is then dropped" {
  tab = open_on_duck_pond()
  tab.click(each("Survey", "Play"))
  expect report(tab) == ["The navigator is flying it…"]
  tab.type("Days", "5")
  wait(1s)
  expect summary(tab) == "Duck Pond, 5 days, bill 8" and report(tab).is_empty()
}

test "closing the workshop while the navigator is out calls Play off" {
  tab = open_on_duck_pond()
  tab.click("Play")
  tab.press("escape")
  wait(1s)
  expect heading(tab)[0] == "A Fair Wind" and handmade_lands(tab).is_empty()
}

test "a copy of the longest shire surveys as it does, and so does a far larger search" {
  set_time_limit(240s)
  tab = open_game()
  travel(tab, "12. The Great Audit")
  blow(tab, "SWES")
  enter(tab)
  tab.click("Copy the land being played")
  expect summary(tab) == "The Great Audit, 13 days, bill 20"
  expect ask(tab, "Survey") == ["The treasury is 3, and the navigator takes 11 days."]

  for number in reverse 1..=5 { tab.click("Remove island {number}") }

  for names in ["E4 D4 F4", "E4 E3 F3 F4", "F4 F3 F5", "F4 F3 G3 E4 G4", "E3 D3 F3 D4 E4 F4"] {
    raise(tab, names)
  }

  expect summary(tab) == "The Great Audit, 13 days, bill 9"
  expect ask(tab, "Survey") == ["The treasury is 1, and the navigator takes 9 days."]
  _ = ask(tab, "Play")
  blow(tab, "NENSWWSWW")
  expect tab.is_visible("Paid in full!")
  travel(tab, "12. The Great Audit")
  expect account(tab) == [23, 3, 9]
}

fn expect_in_sight_sideways(tab: BrowserTab) {
  // Whatever is outside the bench has been scrolled away.
  bench = tab.bounding_box(css(".bench"))
  expect_in_sight(tab.bounding_boxes(css(".tools label, .fields, .tip")), bench)

  boxes = tab.bounding_boxes(css(".tools label, .fields, .tip, .survey p, .survey button"))
  expect_in_sight(boxes, sideways_phone.box())
  expect_apart(boxes)
}

test "a phone held sideways shows the tools, the whole map, an answer, Survey and Play together" {
  set_time_limit(180s)
  tab = open_game("/#shire=12", has_touch: each(true, false), screen: sideways_phone, frame_rate: 2)
  enter(tab)
  tab.click("Copy the land being played")
  map = tab.bounding_box(css(".fields"))
  expect ask(tab, "Survey") == ["The treasury is 3, and the navigator takes 11 days."]
  expect_in_sight_sideways(tab)
  expect tab.bounding_box(css(".fields")) == map and map.width >= 324.0

  // This is the longest answer.
  tab.click("Start blank")
  tab.type("Name", "Crags")
  for name in ["A1", "I7"] {
    tab.click("Add an island")
    apply(tab, "Squares", name)
  }

  expect ask(tab, "Survey")
    == ["Island 2 (Crag) has no sail, and nor has a higher one. Only one island can be the Crag."]
  expect_in_sight_sideways(tab)
}

test "random clicks and keys in the workshop break nothing" {
  set_time_limit(180s)
  open_on_duck_pond().run_random_steps(60)
}

test "Play gives an idle tab the game that its land keeps" {
  set_time_limit(120s)
  (idle, other) = (open_game("/#land={duck_pond_code}"), open_game())
  expect heading(other)[0] == "Duck Pond"
  blow(other, "ES")
  other.press("h")
  other.close()
  expect account(idle) == [8, 1, 8]

  enter(idle)
  idle.click("Copy the land being played")
  _ = ask(idle, "Play")
  expect account(idle) == [8, 1, 6]
  blow(idle, "NEEE")
  expect idle.is_visible("Paid in full!") and idle.count(css(".verdict .won")) == 2
  expect handmade_lands(idle) == ["Duck Pond"]
}

test "an island can have eight squares, and Survey and Play refuse one of nine" {
  set_time_limit(120s)
  tab = open_game("/#land={duck_pond_code}")
  enter(tab)
  tab.click("Copy the land being played")
  apply(tab, "Squares", "A1 B1 C1 A2 B2")
  expect summary(tab) == "Duck Pond, 8 days, bill 13"
  expect ask(tab, "Survey") == ["The treasury is 6, and the navigator takes 5 days."]

  apply(tab, "Squares", "C2")
  expect summary(tab) == "Duck Pond, 8 days, bill 14"
  for button in ["Survey", "Play"] {
    expect ask(tab, button) == ["Island 1 (Castle) has more than 8 squares."]
  }
}
