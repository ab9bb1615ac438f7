// From a blank draft to a land that's played and shared.
import test_tabs { BrowserTab, css, role, wait }
import ../player {
  account, blow, expect_in_sight, follow, handmade_lands, heading, in_atlas, open_game, reach,
  shared_ending, total_crowns, travel, upright_phone,
}
import ../rules/samples { duck_pond_code, square_at }
import ./drafter {
  apply, ask, described, enter, field, handle, islands_in, open_on_duck_pond, report, summary,
}

with test_tabs

const pond_survey = "The treasury is 1, and the navigator takes 6 days."

fn push(tab: BrowserTab, target: Str, key: Str = "tab") {
  reach(tab, target, key: key)
  tab.press("enter")
}

// The focus has to be past the tools.
fn key_in(tab: BrowserTab, tool: Str, names: Str) {
  reach(tab, css(".tools :checked"), key: "shift+tab")
  reach(tab, role(:radio, tool), key: "right")
  tab.press("tab")
  for name in names.words() {
    from = square_at(tab.name_of(css(".fields :focus")))
    to = square_at(name)
    for _ in 0..(to.x - from.x).abs() {
      tab.press(if to.x > from.x { "right" } else { "left" })
    }

    for _ in 0..(to.y - from.y).abs() {
      tab.press(if to.y > from.y { "down" } else { "up" })
    }

    tab.press("space")
  }
}

test "Duck Pond is drawn, surveyed and paid by keyboard alone" {
  set_time_limit(240s)
  tab = open_game()
  push(tab, role(:button, "Atlas"))
  push(tab, "Make a land")
  reach(tab, "Name")
  for key in ["D", "u", "c", "k", "space", "P", "o", "n", "d"] { tab.press(key) }

  key_in(tab, "Lake", "F3 G3 F4")
  key_in(tab, "Tulips", "C4")
  for names in ["B3 C3 B4", "C3 C4"] {
    push(tab, "Add an island")
    key_in(tab, "Squares", names)
    key_in(tab, "Sail", names[..2])
  }

  tab.reload()
  push(tab, role(:button, "Atlas"))
  push(tab, "Make a land")
  expect summary(tab) == "Duck Pond, 8 days, bill 8"
  expect islands_in(tab) == ["Island 1 (Castle) sail in sun", "Island 2 (Village) sail in shade"]
  push(tab, "Survey")
  wait(200ms)
  expect report(tab) == [pond_survey]
  push(tab, "Play")
  expect heading(tab) == ["Duck Pond", "Handmade land"] and account(tab) == [8, 1, 8]
  blow(tab, "ESNEEE")
  expect tab.count(css(".verdict .won")) == 3 and total_crowns(tab) == "0 of 36 crowns"
}

fn tap_in(tab: BrowserTab, tool: Str, names: Str) {
  tab.tap(role(:radio, tool))
  for name in names.words() { tab.tap(field(name)) }
}

fn tap_to_ask(tab: BrowserTab, button: Str) -> List<Text> {
  tab.tap(button)
  wait(200ms)
  boxes = tab.bounding_boxes(css(".workshop header button, .fields, .survey"))
  expect_in_sight(boxes, upright_phone.box())
  report(tab)
}

test "Duck Pond is drawn and changed by touch, on a phone" {
  set_time_limit(240s)
  tab = open_game(has_touch: true, screen: upright_phone)
  tab.tap(role(:button, "Atlas"))
  tab.tap("Make a land")
  tab.type("Name", "Duck Pond")
  tap_in(tab, "Lake", "F3 G3 F4")
  tap_in(tab, "Tulips", "C4")
  for names in ["B3 C3 B4", "C3 C4"] {
    tab.tap("Add an island")
    tap_in(tab, "Squares", names)
    tap_in(tab, "Sail", names[..2])
  }

  expect tap_to_ask(tab, "Survey") == [pond_survey]
  expect tab.bounding_box(field("A1")).width >= 38.0
    and not tab.overflows_horizontally(css(".bench"))

  tab.tap(handle(2))
  tab.tap(handle(1))
  expect described(tab, "C4") == "C4, Tulips, Castle" and report(tab).is_empty()
  expect tap_to_ask(tab, "Survey") == ["The treasury is 1, and the navigator takes 4 days."]

  tab.tap(css(".workshop button", text: "Undo"))
  tap_in(tab, "Sail", "C3")
  expect islands_in(tab)[1] == "Island 2 (Crag) no sail"
  expect tap_to_ask(tab, "Survey") == ["The treasury is 6, and the navigator takes 4 days."]

  tab.tap(css(".island strong", text: "Island 1 (Castle)"))
  tap_in(tab, "Sail", "B3")
  for button in ["Survey", "Play"] {
    expect tap_to_ask(tab, button)
      == ["Island 2 (Crag) has no sail, and nor has a higher one. Only one island can be the Crag."]
  }
}

test "an edit makes a new place, and the same land drawn another way is the old one" {
  set_time_limit(240s)
  tab = open_on_duck_pond()
  _ = ask(tab, "Play")
  blow(tab, "ES")
  expect shared_ending(tab) == "land={duck_pond_code}"
  enter(tab)
  tab.type("Days", "5")
  _ = ask(tab, "Play")
  expect account(tab) == [8, 2, 5] and handmade_lands(tab) == ["Duck Pond", "Duck Pond 6 days left"]

  enter(tab)
  tab.click("Start blank")
  tab.type("Name", "Duck Pond")
  apply(tab, "Lake", "F3 G3 F4")
  apply(tab, "Tulips", "C4")
  for (names, sail) in [("B4 C3 B3", "B3"), ("C4 C3", "C3")] {
    tab.click("Add an island")
    apply(tab, "Squares", names)
    apply(tab, "Sail", sail)
  }

  _ = ask(tab, "Play")
  expect account(tab) == [8, 1, 6] and shared_ending(tab) == "land={duck_pond_code}"
  expect handmade_lands(tab) == ["Duck Pond", "Duck Pond 6 days left"]

  // Play for the land that's being played leaves its game alone.
  enter(tab)
  _ = ask(tab, "Play")
  expect account(tab) == [8, 1, 6]
}

test "a friend's browser opens just that land, and keeps its crowns through Forget" {
  set_time_limit(240s)
  name = "<b>#1</b> 50% 湖/池"
  tab = open_on_duck_pond()
  tab.type("Name", name)
  _ = ask(tab, "Play")
  blow(tab, "E")
  ending = shared_ending(tab)

  friend = open_game("/#{ending}", browser: "friend")
  expect heading(friend) == [name, "Handmade land"] and account(friend) == [8, 1, 8]
  enter(friend)
  expect summary(friend) == ", 8 days, bill 0"
  friend.click("Close")
  blow(friend, "ESNEEE")
  travel(friend, "1. A Fair Wind")
  friend.click("Atlas")
  friend.click("Forget {name}")
  friend.reload()
  expect handmade_lands(friend).is_empty()

  enter(friend)
  follow(friend, ending)
  expect handmade_lands(friend) == [name] and in_atlas(friend, ".handmade .won").size == 3
}
