test "a job is charged its price, and a cut pays its timber" {
  var game = Game.new(1)
  expect game.order(:plant(:red), 2, 3) == Receipt { cost: 2, wood_cut: 0 }
  expect game.order(:fence, 2, 3) == Receipt { cost: 3, wood_cut: 0 }
  expect game.order(:cut, 1, 7) == Receipt { cost: 0, wood_cut: 3 }
  expect game.order(:creek, 1, 4) == Receipt { cost: 6, wood_cut: 0 }

  // The last day of labor and two loads of wood pay for a fence, and then one load is too little.
  expect game.order(:fence, 0, 9) == Receipt { cost: 3, wood_cut: 0 }
  expect game.purse == Purse { labor: 0, wood: 1, wood_spent: 2 }
  expect game.order(:plant(:red), 2, 4) fails :cannot_pay

  // Seedlings yield nothing, and an old fence costs as much as a new one.
  expect game.order(:cut, 2, 3) == Receipt { cost: 0, wood_cut: 0 }
  _ = game.advance()
  expect game.order(:fence, 0, 9) == Receipt { cost: 3, wood_cut: 0 }
}

test "wood pays for what labor can't, and keeps for next year" {
  var game = Game.new(1)
  for at in 8..12 { _ = game.order(:fence, 0, at) }
  expect game.purse == Purse { labor: 0, wood: 0 }
  expect game.order(:fence, 1, 8) fails :cannot_pay

  expect game.order(:cut, 0, 0) == Receipt { cost: 0, wood_cut: 9 }
  expect game.shore.strips[0].plots[0].stand is none
  expect game.order(:plant(:cedar), 0, 0) == Receipt { cost: 2, wood_cut: 0 }
  _ = game.advance()
  expect game.purse == Purse { labor: 12, wood: 7 }
}

test "a plot that's taken back has its old trees, at their age and health, and its old fence" {
  var game = Game.new(1)
  _ = game.order(:fence, 1, 7)
  _ = game.advance()
  start = copy game
  plot = start.shore.strips[1].plots[7]
  expect plot.stand?.stress == 1 and plot.fence_years == 3

  for job in [Job.cut, :fence, :plant(:red), :cut, :plant(:red)] { _ = game.order(job, 1, 7) }
  game.take_back(start.shore, 1, 7)
  expect game == start
}

test "only this year's planting, fencing and cutting can be taken back, and only once" {
  var game = Game.new(1)
  _ = game.order(:fence, 0, 9)
  _ = game.advance()
  start = game.shore
  expect game.take_back(start, 0, 9) fails :no_work

  _ = game.order(:creek, 0, 9)
  expect game.order(:cut, 0, 9) fails :no_trees
  expect game.take_back(start, 0, 9) fails :no_work

  _ = game.order(:fence, 0, 9)
  game.take_back(start, 0, 9)
  expect game.shore.strips[0].plots[9] == Plot { ..start.strips[0].plots[9], has_creek: true }
  expect game.take_back(start, 0, 9) fails :no_work
}

test "a refund goes to the wood that was spent this year, and then to labor" {
  var game = Game.new(1)
  for at in 0..2 { _ = game.order(:cut, 0, at) }
  for at in 8..13 { _ = game.order(:fence, 0, at) }
  _ = game.advance()
  expect game.purse == Purse { labor: 12, wood: 15 }

  start = game.shore
  _ = game.order(:creek, 0, 19)
  for at in 8..13 { _ = game.order(:fence, 0, at) }
  game.take_back(start, 0, 8)
  expect game.purse == Purse { labor: 0, wood: 14, wood_spent: 1 }
  game.take_back(start, 0, 9)
  expect game.purse == Purse { labor: 2, wood: 15 }
}

test "a cut can't be taken back while its wood pays for other work" {
  var game = Game.new(1)
  start = game.shore
  _ = game.order(:cut, 0, 0)
  for at in 8..12 { _ = game.order(:fence, 0, at) }
  _ = game.order(:creek, 0, 19)
  before = copy game
  expect game.take_back(start, 0, 0) fails :wood_is_spent
  expect game == before

  game.take_back(start, 0, 8)
  game.take_back(start, 0, 0)
  expect game.purse == Purse { labor: 2, wood: 0 }
}

test "a cut whose wood paid only for its own plot can be taken back" {
  var game = Game.new(1)
  start = game.shore
  for at in 8..12 { _ = game.order(:fence, 0, at) }
  before = copy game
  for job in [Job.cut, :plant(:cedar), :fence] { _ = game.order(job, 0, 0) }
  game.take_back(start, 0, 0)
  expect game == before
}
