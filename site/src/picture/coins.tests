import ../rules/campaign { shires }
import ../rules/grid { Wind }
import ../rules/kingdom { Island, Kingdom }
import ../rules/samples { random_kingdom, random_land }
import ./figure { figures_of }

fn expect_coins_to_be_the_bill(land: Land, kingdom: Kingdom) {
  coins = coins_on(land, figures_of(kingdom))
  expect coins.sum(coin => coin.value) == land.bill(kingdom)
  expect coins.all(coin => coin.size == 1.0 and kingdom.shades(coin.square))
}

test "once the islands are at rest, the coins add up to the bill" (seed: u16, winds: List<Wind>) {
  var kingdom = random_kingdom(seed)
  for wind in winds { kingdom = kingdom.after(wind) else continue }
  expect_coins_to_be_the_bill(random_land(seed), kingdom)
}

test "the coins add up to the bill on each day of each shire" {
  puzzle = each(shires).puzzle()
  for kingdom in puzzle.solution.stops { expect_coins_to_be_the_bill(puzzle.land, kingdom) }
}

test "the map's four corners get their coins" {
  corners = [(0, 0), (8, 0), (0, 6), (8, 6)].map(((x, y)) => Island(x, y, ["#"]))
  expect_coins_to_be_the_bill(shires[0].land, Kingdom { islands: corners })
}
