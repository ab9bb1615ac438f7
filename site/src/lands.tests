import test_tabs { BrowserTab, TabStorageArea, becomes_true, css }
import ./player {
  account, blow, follow, handmade_lands, heading, in_atlas, lakes_on, open_game, press_forget,
  total_crowns,
}
import ./rules/level { Level }
import ./rules/samples { design_of, duck_pond, duck_pond_code }

with test_tabs

fn pond_called(title: Str) -> Design { design_of(Level { ..duck_pond, title }) }

fn go(tab: BrowserTab, title: Str) { follow(tab, "land={pond_called(title).code()}") }

test "handmade lands are listed last added first, with their maps, crowns and days left" {
  set_time_limit(120s)
  tab = open_game()
  expect handmade_lands(tab).is_empty()
  for title in ["One", "Two", "Three", "One"] { go(tab, title) }

  blow(tab, "ES")
  go(tab, "Two")
  tab.press("h")
  blow(tab, "ESNEEE")
  tab.reload()
  expect handmade_lands(tab) == ["Three", "Two", "One 6 days left"]
  expect in_atlas(tab, ".far-land").is_empty() and total_crowns(tab) == "0 of 36 crowns"

  tab.click("Atlas")
  expect [1, 2, 3].map(n => tab.count(css(".handmade li:nth-child({n}) .won"))) == [0, 2, 0]
  expect lakes_on(tab, ".handmade li:last-child") == ["5 2", "6 2", "5 3"]
  expect ["One", "Two", "Three"].map(title => tab.count("Forget {title}")) == [1, 0, 1]
  tab.click(css(".handmade strong", text: "One"))
  expect heading(tab) == ["One", "Handmade land"] and account(tab)[2] == 6
}

test "Forget drops a handmade land and its game, and leaves its crowns and the other lands" {
  set_time_limit(120s)
  tab = open_game()
  go(tab, "One")
  blow(tab, "ESNEEE")
  tab.press("z")
  go(tab, "Two")
  blow(tab, "E")
  press_forget(tab, "One")
  expect handmade_lands(tab) == ["Two 7 days left"]
  tab.reload()
  expect handmade_lands(tab) == ["Two 7 days left"]

  go(tab, "One")
  expect account(tab) == [8, 1, 8] and handmade_lands(tab) == ["One", "Two 7 days left"]
  expect in_atlas(tab, ".handmade .won").size == 3
}

test "tabs share one list, and a forgotten land comes back only when it's played or chosen" {
  set_time_limit(120s)
  (first, second) = (open_game(), open_game())
  blow(first, "E")
  first.click("Atlas")
  go(second, "One")
  go(open_game(), "Two")
  blow(second, "E")
  expect becomes_true(2s, () => first.texts(css(".handmade strong")) == ["Two", "One"])
  first.click("Forget One")

  // A new tab would have opened on it.
  later = open_game()
  expect account(later) == [20, 0, 7] and handmade_lands(later) == ["Two"]
  second.reload()
  expect handmade_lands(second) == ["Two"]
  blow(second, "S")
  expect becomes_true(2s, () => first.texts(css(".handmade .place")) == ["One 6 days left", "Two"])
}

test "while storage is full the tab lists a land, says so, and saves it with the next" {
  tab = open_game()
  tab.set_storage_full(true)
  go(tab, "One")
  expect tab.has_text(css("body"), "This land couldn't be saved on this device.")
  tab.set_storage_full(false)
  go(tab, "Two")
  tab.reload()
  expect handmade_lands(tab) == ["Two", "One"]
}

test "a hundred handmade lands are listed in order, and a damaged one takes no others with it" {
  set_time_limit(120s)
  titles = List.filled_by(100, number => "Pond {number}")
  var stored = List<(TabStorageArea, Text, Text)>()
  for number, title in titles {
    stored.push((:local, key_of(pond_called(title)), "{100 - number}"))
  }

  stored.push((:local, prefix + "AQ", "7"))
  stored.push((:local, key_of(pond_called("Damaged")), "?"))
  expect handmade_lands(open_game(stored: stored)) == titles
}

test "a tab that was frozen with the atlas open lists the lands that another added meanwhile" {
  tab = open_game()
  tab.click("Atlas")
  tab.hide()
  tab.store(:local, "shadow-tax.land/{duck_pond_code}", "1", is_heard: false)
  expect tab.count(css(".handmade .place")) == 0
  tab.show()
  expect tab.texts(css(".handmade .place")) == ["Duck Pond"]
}
