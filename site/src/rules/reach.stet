// What the winds can do, in the words that the claims about the navigator use. None of this runs.
import ./grid { Wind }
import ./kingdom { Kingdom }
import ./land { Land }

// Whether any series of winds, of at most `days`, gets the bill down to `coins`.
pub spec fn can_pay(land: Land, kingdom: Kingdom, days: Int, coins: Int) -> Bool {
  decreases max(days, 0)

  if land.bill(kingdom) <= coins { return true }
  days > 0 and any wind: Wind {
    kingdom.after(wind) is some(next) and can_pay(land, next, days - 1, coins)
  }
}

// Whether each of these winds can be called in turn, and they leave the kingdom at `end`.
pub spec fn leads_to(start: Kingdom, winds: [Wind], end: Kingdom) -> Bool {
  first = winds.first() else return start == end
  start.after(first) is some(next) and leads_to(next, winds[1..], end)
}

pub proof fn one_wind_further(
  start: Kingdom,
  winds: [Wind],
  end: Kingdom,
  wind: Wind,
  next: Kingdom,
) {
  require leads_to(start, winds, end) and end.after(wind) == next
  claim leads_to(start, winds + [wind], next)

  if winds.size > 0 and start.after(winds[0]) is some(second) {
    one_wind_further(second, winds[1..], end, wind, next)
  }
}

pub proof fn route_pays(
  land: Land,
  start: Kingdom,
  winds: [Wind],
  end: Kingdom,
  days: Int,
  coins: Int,
) {
  require leads_to(start, winds, end) and winds.size <= days and land.bill(end) <= coins
  claim can_pay(land, start, days, coins)

  if winds.size > 0 and start.after(winds[0]) is some(second) {
    route_pays(land, second, winds[1..], end, days - 1, coins)
  }
}

pub proof fn more_coins_pay(land: Land, kingdom: Kingdom, days: Int, coins: Int, more: Int) {
  require coins <= more
  decreases max(days, 0)
  claim if can_pay(land, kingdom, days, coins) { can_pay(land, kingdom, days, more) }

  prove every wind: Wind {
    if days > 0 and kingdom.after(wind) is some(next) and can_pay(land, next, days - 1, coins) {
      can_pay(land, next, days - 1, more)
    }
  } by {
    if days > 0 and kingdom.after(wind) is some(next) {
      more_coins_pay(land, next, days - 1, coins, more)
    }
  }
}
