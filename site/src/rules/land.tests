const farm = Land("""
  ~.woT....
  ~.woT....
  .........
  .........
  .........
  .........
  o.......T
  """)

test "each crop has its own rate" {
  rates = [0, 1, 2, 3, 4].map(x => farm.bill(Kingdom { islands: [Island(x, 0, ["S"])] }))
  expect rates == [0, 1, 2, 3, 5]
}

test "a field under three islands is billed once" {
  kingdom = Kingdom {
    islands: [Island(4, 0, ["S"]), Island(3, 0, ["S#"]), Island(2, 0, ["##S", "..#"])],
  }

  expect farm.bill(kingdom) == 2 + 3 + 5 + 5
  expect farm.charge(kingdom, :tulips) == Charge { crop: :tulips, fields: 2, coins: 10 }
  expect farm.charge(kingdom, :pasture) == Charge { crop: :pasture, fields: 0, coins: 0 }
}

test "the map's four corners are billed" {
  expect farm.bill(Kingdom { islands: [Island(0, 6, ["S"]), Island(8, 6, ["#"])] }) == 8
  expect farm.crop_at(Square { x: 8, y: 6 }) == :tulips
}

expect farm.bill(Kingdom { islands: [] }) == 0
