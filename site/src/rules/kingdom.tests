test "a plan gives an island its squares and its sail" {
  island = Island(2, 3, [".#", "S#"])
  expect island.squares == [Square { x: 3, y: 3 }, Square { x: 2, y: 4 }, Square { x: 3, y: 4 }]
  expect island.sail == Square { x: 2, y: 4 }
}

test "each wind moves a sunlit island one square its own way" {
  kingdom = Kingdom { islands: [Island(3, 3, ["S#"])] }
  expect kingdom.blown(:north).islands == [Island(3, 2, ["S#"])]
  expect kingdom.blown(:east).islands == [Island(4, 3, ["S#"])]
  expect kingdom.blown(:south).islands == [Island(3, 4, ["S#"])]
  expect kingdom.blown(:west).islands == [Island(2, 3, ["S#"])]
}

test "a sail that a wind uncovers has to wait for the next one" {
  once = Kingdom { islands: [Island(3, 3, ["S"]), Island(3, 3, ["S"])] }.blown(:east)
  expect once.islands == [Island(4, 3, ["S"]), Island(3, 3, ["S"])]
  expect once.blown(:east).islands == [Island(5, 3, ["S"]), Island(4, 3, ["S"])]
}

test "an island moves if its sail is lit, however much of the rest is shaded" {
  kingdom = Kingdom { islands: [Island(3, 3, ["S#"]), Island(2, 3, ["S##"])] }
  expect kingdom.blown(:south).islands == [Island(3, 4, ["S#"]), Island(2, 4, ["S##"])]
}

test "an island that stays put still shades those below it" {
  kingdom = Kingdom { islands: [Island(1, 1, ["S"]), Island(1, 1, ["S#"]), Island(2, 1, ["S"])] }
  expect kingdom.blown(:south).islands[1..] == kingdom.islands[1..]
}

test "a rock never moves, and holds a sail that drifts under it" {
  caught = Kingdom { islands: [Island(4, 3, ["#"]), Island(3, 3, ["S"])] }.blown(:east)
  expect caught.islands == [Island(4, 3, ["#"]), Island(4, 3, ["S"])]
  expect caught.blown(each(Wind.all)) == caught
}

test "a wind is refused if it would carry any part of an island off the map" {
  northwest = Kingdom { islands: [Island(0, 0, ["##", "#S"])] }
  expect Wind.all.filter(wind => northwest.after(wind) is none) == [:north, :west]
  southeast = Kingdom { islands: [Island(7, 5, ["S#", "##"])] }
  expect Wind.all.filter(wind => southeast.after(wind) is none) == [:east, :south]
}

test "a shaded island at the edge doesn't stop a wind" {
  kingdom = Kingdom { islands: [Island(1, 0, ["S"]), Island(0, 0, ["#S"])] }
  expect kingdom.after(:west) == Kingdom { islands: [Island(0, 0, ["S"]), Island(0, 0, ["#S"])] }
}
