// What each size of screen shows with no scrolling.
import random
import test_tabs { BoundingBox, BrowserTab, css, role, wait }
import ./picture/camera { Point }
import ./player {
  Screen, account, blow, expect_apart, expect_in_sight, follow, ground_of, open_game,
  sideways_phone, travel, travel_today, upright_phone,
}
import ./rules/campaign { shires }
import ./rules/grid { field_count }
import ./rules/kingdom { Island }
import ./rules/land { Crop, Land }
import ./rules/level { Level }
import ./rules/samples { design_of }

with test_tabs

const phones = [upright_phone, sideways_phone]

// The coins are readable on a land that fills a screen 360 pixels wide. The two phones have room
// for more.
table least_land_width(width: Int, height: Int) -> F64 {
  375 | 667 => 356.8
  844 | 390 => 414.1
  _   | _   => 348.0
}

fn land_box(tab: BrowserTab) -> BoundingBox {
  (stage, ground) = (tab.bounding_box(css(".stage")), ground_of(tab))
  (top, bottom) = (ground.at(Point(0, 0)), ground.at(Point(0, 7)))
  BoundingBox {
    x: stage.x + bottom.x,
    y: stage.y + top.y,
    width: ground.unit * 9.0,
    height: bottom.y - top.y,
  }
}

// `helm` is the four winds, or the verdict that takes their place.
fn expect_all_in_sight(tab: BrowserTab, screen: Screen, helm: Str) {
  land = land_box(tab)
  expect land.width >= least_land_width(screen.width, screen.height)
    and tab.bounding_box(css(".masthead")).y == 0.0
  boxes = [land, tab.bounding_box(css(".account"))] + tab.bounding_boxes(
    css("{helm}, .corrections button, .roster button, .urgent p, .masthead button")
  )
  expect_in_sight(boxes, screen.box())
  expect_apart(boxes)
}

test "in every place, a phone shows the land, the account and every control together" {
  set_time_limit(180s)
  screen = each(phones)
  tab = open_game(has_touch: each(true, false), screen: screen, frame_rate: 2)
  for index, shire in shires {
    travel(tab, "{index + 1}. {shire.title}")
    expect_all_in_sight(tab, screen, ".wind")
  }

  travel_today(tab)
  expect_all_in_sight(tab, screen, ".wind")
}

// The first shire has the longest advice.
test "a phone keeps the land and controls in sight through a hint, a refusal, tax day and a win" {
  set_time_limit(120s)
  screen = each(phones)
  tab = open_game(has_touch: each(true, false), screen: screen, frame_rate: 2)
  blow(tab, "WW")
  follow(tab, "shire=13")
  expect_all_in_sight(tab, screen, ".wind, .toast")
  for (winds, helm) in [("NN", ".wind"), ("EWEWEWEW", ".overdue"), ("EEEENN", ".paid")] {
    tab.press("r")
    blow(tab, winds)
    tab.press("h")
    wait(500ms)
    expect_all_in_sight(tab, screen, helm)
  }
}

// The code of the last shire, under a name that's all one letter.
fn widely_named(letter: Str) -> Text {
  design_of(Level { ..shires[11], title: letter.repeat(24) }).code()
}

test "a phone keeps the land and controls in sight under the widest name, and with its link shown" {
  set_time_limit(180s)
  screen = each(phones)
  tab = open_game(has_touch: each(true, false), screen: screen, frame_rate: 2)
  for letter in ["W", "湖", "﷽"] {
    follow(tab, "land={widely_named(letter)}")
    expect tab.is_visible("Handmade land") and not tab.overflows_horizontally(css("html"))
    expect_all_in_sight(tab, screen, ".wind")
    tab.click(role(:button, "Share"))
    expect_all_in_sight(tab, screen, ".wind, .shared")
  }
}

test "a phone keeps the land and controls in sight while a link with winds is shown" {
  set_time_limit(180s)
  screen = each(phones)
  tab = open_game(has_touch: true, screen: screen, frame_rate: 2)
  travel(tab, "12. The Great Audit")
  for (winds, helm) in [("SWES", ".wind"), ("SWESNSNSNSNSN", ".overdue")] {
    tab.press("r")
    blow(tab, winds)
    wait(500ms)
    tab.tap(role(:button, "Share"))
    tab.tap(role(:checkbox, "With my winds"))
    expect tab.value("Link").ends_with("#shire=12&winds={winds}")
    expect_all_in_sight(tab, screen, "{helm}, .shared")
    expect_all_in_sight(tab, screen, "{helm}, .shared :is(p, label, button), .shared > input")
  }
}

// The last shire has the widest roster.
test "on a phone, a refused link's notice covers neither the land nor any control" {
  set_time_limit(120s)
  screen = each(phones)
  tab = open_game(has_touch: true, screen: screen, frame_rate: 2)
  follow(tab, "shire=12&winds=SWES")
  follow(tab, each("shire=13", "shire=1&winds=WW"))
  expect tab.count(css(".toast")) == 1
  expect_all_in_sight(tab, screen, ".wind, .toast")
}

test "a small screen has the land and every control in sight, and a swipe still calls a wind" {
  set_time_limit(240s)
  (width, height) = each((360, 553), (375, 553), (360, 640), (667, 375), (768, 1024))
  screen = Screen { width, height }
  tab = open_game(has_touch: true, screen: screen, frame_rate: 2)
  tab.finger_down(css(".stage"), 180, 250)
  tab.finger_move(css(".stage"), 180, 100)
  tab.finger_up()
  expect account(tab) == [26, 0, 7]
  tab.press("r")
  for (ending, figures) in [("shire=1", [24, 0, 8]), ("shire=12&winds=SWES", [23, 3, 9])] {
    follow(tab, ending)
    expect account(tab) == figures
    expect_all_in_sight(tab, screen, ".wind")
    tab.tap(role(:button, "Hint"))
    expect tab.count(css(".urgent p")) == 1
    expect_all_in_sight(tab, screen, ".wind")
    tab.tap(role(:button, "Share"))
    expect tab.count(css(".shared")) == 1
    expect_all_in_sight(tab, screen, ".wind")
    tab.press("r")
  }

  follow(tab, "shire=1&winds=EWEWEWEW")
  wait(500ms)
  expect tab.is_visible("It's tax day")
  expect_all_in_sight(tab, screen, ".overdue")
}

// The smallest screens, those on each side of a change in the layout, and some that are drawn.
fn promised_screens() -> List<Screen> {
  var sizes: List<(Int, Int)> = [
    (360, 553), (553, 553), (360, 627), (360, 628), (360, 667), (761, 761), (768, 1024), (667, 375),
    (760, 375), (761, 375), (667, 666), (761, 576), (761, 577), (901, 577),
  ]
  var rng = random.new(2)
  for _ in 0..3 {
    (width, height) = (360 + rng.below(500), 375 + rng.below(400))
    sizes.push((width, max(width, 553) + rng.below(300)))
    sizes.push((max(height + 1, 667) + rng.below(600), height))
  }

  sizes.map(((width, height)) => Screen { width, height })
}

// Five of the largest islands, over nothing but tulips, with one lake to reach.
fn dearest_code() -> Text {
  var crops = List.filled(field_count, Crop.tulips)
  crops[8] = :lake
  islands = List.filled_by(5, row => Island(0, row, ["S#######"]))
  design_of(Level { ..shires[11], land: Land { crops }, islands }).code()
}

// Each is the most that some part of the page has to hold.
type Crowding = advice | made_up | name | figures | hint | refusal | link | tax_day | receipt

// Returns what has to be in sight, besides the parts that always have to be.
fn crowd(tab: BrowserTab, crowding: Crowding) -> Text {
  match crowding {
    :advice => {}
    :made_up => follow(tab, "day=2027-03-01")
    :name => follow(tab, "land={widely_named("W")}")
    :figures => {
      follow(tab, "land={dearest_code()}")
      expect account(tab) == [200, 195, 13]
    }
    :hint => {
      follow(tab, "shire=12&winds=SWESNSNSNSNS")
      tab.press("h")
    }
    :refusal => blow(tab, "WW")
    :link => {
      follow(tab, "shire=12&winds=SWES")
      tab.click(role(:button, "Share"))
    }
    :tax_day => follow(tab, "shire=12&winds=SWESNSNSNSNSN")
    :receipt => {
      follow(tab, "shire=12")
      blow(tab, "SWESWWENNWS")
    }
  }

  follow(tab, "shire=1&winds=WW")
  wait(500ms)
  expect tab.count(css(".toast")) == 1
  expect tab.count(css(".urgent")) == if crowding is :hint | :refusal { 1 } else { 0 }
  match crowding {
    :tax_day => ".toast, .overdue"
    :receipt => ".toast, .paid"
    :link => ".toast, .wind, .shared"
    :hint | :refusal => ".toast, .wind"
    else => ".toast, .wind, .brief h2"
  }
}

test "every promised screen shows the land and controls together, however crowded the page is" {
  set_time_limit(600s)
  tab = open_game(has_touch: each(true, false), screen: upright_phone, frame_rate: 2)
  helm = crowd(tab, each(Crowding.all))
  for screen in promised_screens() {
    tab.resize(screen.width, screen.height)
    expect_all_in_sight(tab, screen, helm)
    expect tab.count(css(".brief p")) == 1 and not tab.overflows_horizontally(css("html"))
  }
}

// Every island, sail and field is on the stage.
fn expect_roster_clear(tab: BrowserTab, screen: Screen) {
  (stage, entries) = (tab.bounding_box(css(".stage")), tab.bounding_boxes(css(".roster button")))
  expect_in_sight(entries, screen.box())
  for entry in entries { expect_apart([entry, stage]) }
}

test "on a sideways phone, the roster is in sight and covers no island" {
  set_time_limit(120s)
  screen = each(sideways_phone, Screen { width: 667, height: 375 })
  tab = open_game(has_touch: true, screen: screen, frame_rate: 2)
  for ending in ["shire=6", "shire=12", "shire=1&winds=W", "shire=11&winds=SNNWWW"] {
    follow(tab, ending)
    expect_roster_clear(tab, screen)
  }
}

test "the roster covers no island on a sideways phone of any size, with five islands or a verdict" {
  set_time_limit(180s)
  var rng = random.new(5)
  tab = open_game(has_touch: each(true, false), screen: sideways_phone, frame_rate: 2)
  follow(tab, each("shire=12", "shire=12&winds=SWESNSNSNSNSN"))
  for _ in 0..12 {
    (width, height) = (667 + rng.below(300), 375 + rng.below(202))
    tab.resize(width, height)
    expect_roster_clear(tab, Screen { width, height })
  }
}
