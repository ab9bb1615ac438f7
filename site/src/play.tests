import json
import random { Rng }
import test_tabs { BrowserTab, css }
import ./player { account, blow, follow, open_game, travel }
import ./rules/campaign { shires }
import ./rules/game { Game }
import ./rules/grid { Wind }
import ./rules/hint { hint_for }
import ./rules/shelf { Entry }
import ./rules/visit { Bookmark }

with test_tabs

test "a game is still there after a look at another shire" {
  tab = open_game()
  travel(tab, "12. The Great Audit")
  blow(tab, "SWES")
  travel(tab, "1. A Fair Wind")
  travel(tab, "12. The Great Audit")
  expect account(tab) == [23, 3, 9]
}

test "Next shire takes up a game with its hint, and a shire that's been paid starts afresh" {
  tab = open_game()
  travel(tab, "2. Horseshoe Lake")
  tab.click("Hint")
  blow(tab, "N")
  travel(tab, "1. A Fair Wind")
  blow(tab, "EEEENN")
  tab.click("Next shire")
  expect account(tab) == [7, 0, 5]
  blow(tab, "EES")
  expect tab.count(css(".verdict .won")) == 2
  travel(tab, "1. A Fair Wind")
  travel(tab, "2. Horseshoe Lake")
  expect account(tab) == [6, 0, 6]
}

test "a reload gives a tab its own game, and coming back gives the one last changed there" {
  first = open_game()
  blow(first, "E")
  blow(open_game(), "E")
  first.reload()
  expect account(first) == [20, 0, 7]
  travel(first, "2. Horseshoe Lake")
  travel(first, "1. A Fair Wind")
  expect account(first) == [18, 0, 6]
}

// A plain model, with no storage. Each tab has a game, and so has each shire.
data Attempt { shire: Int, game: Game, had_hint: Bool = false }

fn fresh(shire: Int) -> Attempt { Attempt { shire, game: Game(shires[shire].puzzle()) } }

fn Attempt.is_unfinished(self) -> Bool { self != fresh(@shire) and @game.outcome() != :paid }

fn after_key(before: Attempt, key: Str) -> Attempt {
  var attempt = copy before
  match key {
    "r" => attempt = fresh(attempt.shire)
    "z" => attempt.game.rewind_to(max(attempt.game.days_used() - 1, 0))
    "h" => if attempt.game.outcome() != :paid { attempt.had_hint = true }
    else => _ = attempt.game.call(Wind.all[arrows.find(key) else panic("not a key")])
  }

  attempt
}

const arrows: List<Str> = ["up", "right", "down", "left"]

// Many winds are the ones that a hint would give, since random ones would hardly ever win.
fn draw_key(edit rng: Rng, game: Game) -> Text {
  if rng.chance(0.6) and hint_for(game) is some(:blow(wind)) { return arrows[Int(wind)] }
  rng.choice(arrows + ["r", "z", "h"]) else panic("no keys")
}

fn expect_to_show(tab: BrowserTab, attempt: Attempt) {
  played = attempt.game
  expect tab.texts(css(".brief h2")) == [shires[attempt.shire].title]
  expect account(tab) == [played.bill(), played.puzzle.treasury, played.days_left()]
  expect tab.count(css(".verdict .won")) == played.crowns(attempt.had_hint)
  expect tab.is_disabled("Restart") == (attempt == fresh(attempt.shire))
}

fn expect_to_keep(tab: BrowserTab, attempt: Attempt) {
  shire = Place.shire(attempt.shire)
  text = tab.stored(:local, "shadow-tax.game/{json.encode(shire)}")
  expect (json.try_decode<Entry>(text else "")?.bookmark else Bookmark { place: shire })
    == Bookmark { place: shire, winds: attempt.game.flight.winds, had_hint: attempt.had_hint }
}

test "through any play, travel, reloads and new tabs, a place keeps the game last changed there" {
  set_time_limit(600s)
  var rng = random.new(each(1, 2, 3))
  var tabs: List<BrowserTab> = [open_game(), open_game()]
  var own: List<Attempt> = [fresh(0), fresh(0)]
  var kept = List.filled_by(3, fresh)
  var latest = fresh(0), taken_up = 0
  for _ in 0..40 {
    who = rng.below(2)
    before = copy own[who]
    match rng.below(12) {
      0..=3 => {
        shire = rng.below(3)
        travel(tabs[who], "{shire + 1}. {shires[shire].title}")
        if shire != before.shire or not before.is_unfinished() {
          own[who] = kept[shire]
          if own[who] != before { latest = kept[shire] }
          if latest != fresh(shire) { taken_up += 1 }
        }
      }
      4 => tabs[who].reload()
      5 => {
        tabs[who].close()
        tabs[who] = open_game()
        own[who] = latest
      }
      else => for _ in 0..=rng.below(3) {
        key = draw_key(edit rng, own[who].game)
        tabs[who].press(key)
        after = after_key(own[who], key)
        if after == own[who] { continue }
        own[who] = after
        latest = after
        kept[after.shire] = if after.game.outcome() == :paid { fresh(after.shire) } else { after }
      }
    }

    expect_to_show(tabs[who], own[who])
  }

  expect taken_up > 0  // Otherwise this walk would show nothing about kept games.
}

// No game has more than one wind, so that tabs are often idle and links often have the same winds.
test "whatever two tabs have played, a link leaves the game that it asks about unless it's given up" {
  set_time_limit(600s)
  var rng = random.new(each(1, 2, 3))
  tabs = [open_game(), open_game()]
  var own: List<Attempt> = [fresh(0), fresh(0)], kept = List.filled_by(2, fresh)
  var kept_for_idle = 0
  for turn in 0..60 {
    who = turn % 2
    (tab, before) = (tabs[who], copy own[who])
    wind = rng.below(3)
    if rng.chance(0.5) {
      key = if before.is_unfinished() { ["r", "r", "z", "h"][rng.below(4)] } else { arrows[wind] }
      tab.press(key)
      own[who] = after_key(before, key)
      if own[who] != before { kept[before.shire] = own[who] }
      continue
    }

    (shire, has_winds) = (if rng.chance(0.9) { 0 } else { 1 }, rng.chance(0.8))
    follow(tab, "shire={shire + 1}{if has_winds { "&winds={"NES"[wind..=wind]}" } else { "" }}")
    if shire != before.shire or not before.is_unfinished() { own[who] = kept[shire] }
    sent = after_key(fresh(shire), arrows[wind])
    var takes_link = has_winds and own[who].game != sent.game
    expect tab.is_visible("Give up your game?") == (takes_link and own[who].is_unfinished())
    if takes_link and own[who].is_unfinished() {
      expect_to_show(tab, own[who])
      if before == fresh(shire) { kept_for_idle += 1 }
      answer = rng.below(4)
      takes_link = answer == 0
      match answer {
        0 => tab.click("Use the link's")
        1 => tab.click("Keep mine")
        2 => tab.press("escape")
        else => tab.reload()
      }
    }

    if takes_link {
      own[who] = sent
      kept[shire] = sent
    }

    expect_to_show(tab, own[who])
    for attempt in kept { expect_to_keep(tab, attempt) }
  }

  expect kept_for_idle > 0  // Otherwise this walk would show nothing about idle tabs.
}

test "a tab that only looks at its own game doesn't put it in place of a later one" {
  set_time_limit(120s)
  (idle, older) = (open_game(), open_game())
  older.press("h")
  blow(open_game(), "EE")

  // A second hint, a refused Undo and a Restart at the start change nothing.
  for key in ["h", "z"] { older.press(key) }
  idle.press("r")
  for (tab, figures) in [(older, [24, 0, 8]), (idle, [18, 0, 6])] {
    travel(tab, "1. A Fair Wind")
    tab.reload()
    expect account(tab) == figures
    travel(tab, "2. Horseshoe Lake")
    travel(tab, "1. A Fair Wind")
    expect account(tab) == [18, 0, 6]
  }
}

// Most winds are the ones that a hint would give, since random ones would hardly ever win.
test "through any play and reloads, the page shows the game and the crowns of a plain model" {
  set_time_limit(180s)
  var rng = random.new(each(1, 2, 3))
  tab = open_game()
  var shire = 0, model = Game(shires[0].puzzle()), was_hinted = false, best = [0, 0, 0]
  var left = List.filled_by(3, index => (Game(shires[index].puzzle()), false))
  for _ in 0..100 {
    match rng.below(20) {
      0 => {
        is_paid = model.outcome() == :paid
        left[shire] = if is_paid { (Game(model.puzzle), false) } else { (model, was_hinted) }
        shire = (shire + 1 + rng.below(2)) % 3
        travel(tab, "{shire + 1}. {shires[shire].title}")
        (model, was_hinted) = left[shire]
      }
      1 => {
        tab.press("r")
        model.rewind_to(0)
        was_hinted = false
      }
      2 => {
        tab.press("h")
        if model.outcome() != :paid { was_hinted = true }
      }
      3 | 4 | 5 => tab.reload()
      6 | 7 => {
        tab.press("z")
        model.rewind_to(max(model.days_used() - 1, 0))
      }
      else => {
        is_advised = rng.below(8) > 0
        wind = match hint_for(model) {
          some(:blow(advised)) if is_advised => advised
          else => rng.choice(Wind.all) else panic("no winds")
        }

        blow(tab, wind.name.upper_ascii()[..1])
        _ = model.call(wind)
      }
    }

    best[shire] = max(best[shire], model.crowns(was_hinted))
    expect tab.texts(css(".brief h2")) == [shires[shire].title]
    expect account(tab) == [model.bill(), model.puzzle.treasury, model.days_left()]
    expect tab.count(css(".verdict .won")) == model.crowns(was_hinted)
    expect tab.count(css(".bill.fits")) == if model.outcome() == :paid { 1 } else { 0 }
  }

  expect best.sum() > 0  // Otherwise this walk would show nothing about crowns.
  tab.click("Atlas")
  for index, crowns in best {
    expect tab.count(css(".place:nth-child({index + 1}) .won")) == crowns
  }
}
