test sea_after {
  0  => 0
  1  => 10
  30 => 525
}

test "the village needs two thirds of its homes, to the very end" {
  var game = Game.new(1)
  game.shore.strips[0].homes = 10
  game.shore.strips[1].homes = 10
  expect game.ending() is none
  game.years_passed = 30
  expect game.ending() == :saved
  game.shore.strips[1].homes = 9
  expect game.ending() == :abandoned
}
