import ./samples { flat_strip }

test sea_after {
  0  => 0
  1  => 10
  30 => 525
}

test "a village that does nothing is abandoned" (seed: u32) {
  var game = Game.new(seed)
  while game.ending() is none { _ = game.advance() }
  expect game.ending() == :abandoned
}

test "fewer homes give less labor, and it doesn't pile up" {
  var game = Game.new(1)
  _ = game.advance()
  expect game.purse.labor == 12
  game.coast.strips[0].homes = 5
  _ = game.advance()
  expect game.purse.labor == 10
}

test "the village needs half of its homes, to the very end" {
  var game = Game.new(1)
  game.coast.strips[0].homes = 0
  game.coast.strips[1].homes = 10
  expect game.ending() is none
  game.years_passed = 30
  expect game.ending() == :saved
  game.coast.strips[1].homes = 9
  expect game.ending() == :abandoned
}

test "a fence lasts four years, and a creek silts up from its head" {
  var strip = flat_strip(0)
  strip.plots[9].fence_years = shore.fence_life
  for edit plot in strip.plots[15..] { plot.has_creek = true }
  for year in 1..=3 { wear(edit strip, year) }
  expect strip.plots[9].has_fence()
  wear(edit strip, 4)
  expect not strip.plots[9].has_fence()
  expect not strip.plots[15].has_creek and strip.plots[16..].all(plot => plot.has_creek)
}
