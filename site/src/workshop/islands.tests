import test_tabs { css, role }
import ../player { account, blow, open_game }
import ./drafter {
  apply, described, enter, field, handle, islands_in, open_workshop, summary, undo,
}

with test_tabs

test "footprints, sails and the bill follow each edit to the chosen island" {
  set_time_limit(120s)
  tab = open_workshop()
  apply(tab, "Squares", "A1")
  expect described(tab, "A1") == "A1, Pasture" and tab.is_visible("Add an island first.")

  tab.click("Add an island")
  for name in ["B3", "C3"] { tab.click(field(name)) }

  apply(tab, "Sail", "B3")
  tab.click("Add an island")
  for name in ["C3", "C4"] { tab.click(field(name)) }

  expect islands_in(tab) == ["Island 1 (Castle) sail in sun", "Island 2 (Crag) no sail"]
  apply(tab, "Sail", "C4 C3")
  expect islands_in(tab)[1] == "Island 2 (Village) sail in shade"
  expect summary(tab) == ", 8 days, bill 3"

  tab.click(css(".island strong", text: "Island 1 (Castle)"))
  apply(tab, "Squares", "C3")
  expect described(tab, "C3") == "C3, Pasture, Village, Village's sail in sun"
  expect tab.count(css(".fields .chosen")) == 1
  tab.click("Remove island 1")
  expect islands_in(tab) == ["Island 1 (Castle) sail in sun"] and summary(tab) == ", 8 days, bill 2"
  undo(tab)
  expect islands_in(tab).size == 2 and summary(tab) == ", 8 days, bill 3"
}

test "islands are put in order by dragging or by the keys, and the choice follows its island" {
  set_time_limit(120s)
  tab = open_game()
  blow(tab, "E")
  enter(tab)
  tab.click("Copy the land being played")
  tab.click(css(".island strong", text: "Island 2 (Village)"))
  if each(true, false) {
    tab.drag(handle(2), handle(1))
  } else {
    tab.focus(handle(2))
    for key in ["space", "up", "escape", "space", "up", "space"] { tab.press(key) }
  }

  expect described(tab, "E5") == "E5, Tulips, Castle"
  expect tab.texts(css(".island[aria-pressed=true] strong")) == ["Island 1 (Castle)"]
  undo(tab)
  expect described(tab, "E5") == "E5, Tulips, Village"

  tab.press_in("Remove island 2", "enter")
  tab.press("right")
  tab.click("Close")
  expect account(tab) == [20, 0, 7]
}

test "the workshop adds no sixth island" {
  tab = open_workshop()
  for _ in 0..6 { tab.press_in("Add an island", "enter") }

  expect islands_in(tab).size == 5
}
