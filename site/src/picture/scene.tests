import ../rules/campaign { shires }

test "a second wind in the middle of a glide makes no island jump" {
  var game = Game(shires[0].puzzle())
  var scene = Scene(game)
  for _ in 0..2 {
    before = scene.figures[0].middle()
    expect game.call(:east)
    scene.follow(game)
    expect scene.figures[0].middle().x.is_near(before.x, 0.001)
    expect scene.figures[1].lag == Point {}
    scene.advance(0.05)
  }

  scene.advance(1.0)
  expect scene.figures[0].middle().x.is_near(4.0, 0.001)
}

test "another shire's islands appear in place" {
  var scene = Scene(Game(shires[3].puzzle()))
  scene.follow(Game(shires[0].puzzle()))
  expect scene.figures.map(figure => figure.lag) == [Point {}, Point {}]
}
