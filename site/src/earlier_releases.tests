import test_tabs { TabStorageArea, css }
import ./player { account, blow, in_atlas, open_game, total_crowns, travel }

with test_tabs

test "a bookmark that an earlier release saved is still read" {
  text = `{"place":{"uncharted":999999999},"winds":["east","south","north"],"had_hint":true}`
  tab = open_game(stored: [(:local, "shadow-tax.bookmark", text)])
  expect tab.is_visible("Thistlemere")
  blow(tab, "NNW")
  expect tab.texts(css(".verdict p")) == ["You took 6 days, with a hint. The navigator took 6."]
}

test "crowns that an earlier release saved are still read, and a new win leaves them alone" {
  tab = open_game()
  earlier = `[{"shire":11},2],[{"daily":"2027-03-01"},1],[{"uncharted":7},3]`
  tab.store(:local, "shadow-tax.honors", `{"best":[` + earlier + "]}")
  tab.reload()
  blow(tab, "EEEENN")
  expect tab.stored(:local, "shadow-tax.honors") == `{"best":[` + earlier + "]}"
  expect total_crowns(tab) == "5 of 36 crowns"
  tab.click("Atlas")
  expect tab.count(css(".place:last-child .won")) == 2 and tab.count(css(".beyond .won")) == 1
}

const thistlemere = `{"place":{"uncharted":999999999},"winds":["east","south","north"]}`

test "a game that an earlier release saved is kept, until it's forgotten" {
  set_time_limit(120s)
  (area, key) = each(
    (TabStorageArea.local, "shadow-tax.bookmark"),
    (TabStorageArea.session, "shadow-tax.tab-bookmark"),
  )
  tab = open_game(stored: [(area, key, thistlemere)])
  travel(tab, "1. A Fair Wind")
  tab.click("Atlas")
  tab.click(css(".far-land strong", text: "Thistlemere"))
  expect account(tab) == [13, 2, 5]

  travel(tab, "1. A Fair Wind")
  tab.click("Atlas")
  tab.click("Forget Thistlemere")
  tab.reload()
  expect in_atlas(tab, ".far-land").is_empty()
}

test "an earlier release's two bookmarks are both kept, and the latest wins at the same place" {
  set_time_limit(120s)
  (latest, listed) = each(
    (
      `{"place":{"daily":"2027-02-28"},"had_hint":true}`,
      "Cloverford 2027-02-28 9 days left, Thistlemere No. 999999999 5 days left",
    ),
    (`{"place":{"uncharted":999999999},"winds":["east"]}`, "Thistlemere No. 999999999 7 days left"),
    (`{"place":{"uncharted":999999999}}`, "Thistlemere No. 999999999 5 days left"),
    (thistlemere.replace(`"north"`, `"north","north","north","west"`), ""),
  )
  tab = open_game(stored: [
    (:session, "shadow-tax.tab-bookmark", thistlemere),
    (:local, "shadow-tax.bookmark", latest),
  ])
  expect account(tab) == [13, 2, 5] and in_atlas(tab, ".far-land").join(", ") == listed
}

test "a game that an earlier release went on with in another tab is the one that's kept" {
  tab = open_game()
  blow(tab, "E")
  tab.store(:local, "shadow-tax.bookmark", `{"place":{"shire":0},"winds":["east","east"]}`)
  tab.reload()
  expect account(tab) == [20, 0, 7] and in_atlas(tab, ".days-left") == ["6 days left"]
}
