import ./model
import ./players { Style, play }
import ./samples { flat_strip }

test sea_after {
  0  => 0
  1  => 10
  30 => 525
}

test "a village that does nothing is abandoned" (seed: u32) {
  var game = Game.new(seed)
  while game.ending() is none { _ = game.advance() }
  expect game.ending() == :abandoned
}

test "fewer homes give less labor, and it doesn't pile up" {
  var game = Game.new(1)
  _ = game.advance()
  expect game.purse.labor == 12
  game.coast.strips[0].homes = 5
  _ = game.advance()
  expect game.purse.labor == 10
}

test "the village needs two thirds of its homes, to the very end" {
  var game = Game.new(1)
  game.coast.strips[0].homes = 10
  game.coast.strips[1].homes = 10
  expect game.ending() is none
  game.years_passed = 30
  expect game.ending() == :saved
  game.coast.strips[1].homes = 9
  expect game.ending() == :abandoned
}

test "a fence lasts four years, and a creek silts up from its head" {
  var strip = flat_strip(0)
  strip.plots[9].fence_years = shore.fence_life
  for edit plot in strip.plots[15..] { plot.has_creek = true }
  for year in 1..=3 { wear(edit strip, year) }
  expect strip.plots[9].has_fence()
  wear(edit strip, 4)
  expect not strip.plots[9].has_fence()
  expect not strip.plots[15].has_creek and strip.plots[16..].all(plot => plot.has_creek)
}

test "wood pays for what labor can't, and keeps for next year" {
  var game = Game.new(1)
  for at in 8..12 { _ = game.order(:fence, 0, at) }
  expect game.purse == Purse { labor: 0, wood: 0 }
  expect game.order(:fence, 1, 8) fails :cannot_pay

  expect game.order(:cut, 0, 0) == Receipt { cost: 0, wood_cut: 9 }
  expect game.coast.strips[0].plots[0].stand is none
  expect game.order(:plant(:cedar), 0, 0) == Receipt { cost: 2, wood_cut: 0 }
  _ = game.advance()
  expect game.purse == Purse { labor: 12, wood: 7 }
}

test "orders don't change the weather" (seed: u32, orders: List<(Job, StripIndex, PlotIndex)>) {
  var idle = Game.new(seed), busy = Game.new(seed)
  for (job, index, at) in orders {
    _ = busy.order(job, index, at) catch _ {}
  }

  while idle.ending() is none and busy.ending() is none {
    (a, b) = (idle.advance(), busy.advance())
    expect a.budget.river == b.budget.river and a.storm?.swell == b.storm?.swell
  }
}

test "careful work saves the village" (seed: u32) { expect play(seed, Style {}).ending() == :saved }

fn homes_over_seeds(style: Style) -> Int {
  List.filled_by(8, seed => play(u32(seed), style).coast.homes()).sum()
}

test "every kind of job earns its keep" {
  best = homes_over_seeds(Style {})
  expect homes_over_seeds(Style { creeks: false }) < best
  expect homes_over_seeds(Style { fences: false }) < best
  expect homes_over_seeds(Style { cutting: :no_trees }) < best
}

test "fences alone lose, and so does cutting every grown tree" {
  style = each(Style { plants: false }, Style { cutting: :grown_trees })
  expect play(u32(each(0..4)), style).ending() == :abandoned
}

// The index just past a strip's outermost trees.
fn forest_edge(strip: Strip) -> Int {
  (strip.plots.find_last_where(plot => plot.has_roots()) else -1) + 1
}

test "a tended forest walks seaward, though the sea has risen" {
  seed = u32(each(0..4))
  for index, strip in play(seed, Style {}).coast.strips {
    expect forest_edge(strip) >= forest_edge(Game.new(seed).coast.strips[index]) + 4
  }
}

// This follows the rules through whole games, by the model's ranges and its figure for flooding.
test "whatever is ordered, mud adds up and seedlings keep to their ranges" (
  seed: u32,
  years: List<List<(Job, StripIndex, PlotIndex)>>,
) {
  var game = Game.new(seed), mud_ashore = total_ground(game.coast)
  while game.ending() is none {
    for (job, index, at) in years.get(game.years_passed) else [] {
      _ = game.order(job, index, at) catch _ {}
    }

    before = game.coast
    report = game.advance()
    mud_ashore += report.budget.river - report.budget.to_sea
    expect total_ground(game.coast) == mud_ashore

    for index, strip in game.coast.strips {
      // Seedlings are judged before the creek silts up.
      var judged = copy strip
      for at, edit plot in judged.plots {
        plot.has_creek = before.strips[index].plots[at].has_creek
      }

      for at, plot in strip.plots {
        some(stand) = plot.stand else continue

        // An ailing stand doesn't age, so one that established earlier may still be 1.
        is_survivor = stand.age > 1 or stand.stress > 0
        if before.strips[index].plots[at].has_roots() and is_survivor { continue }
        expect model.suits(stand.species, model.flooding(judged, at, game.coast.sea))
      }
    }
  }
}

fn total_ground(coast: Shore) -> Int {
  coast.strips.sum(strip => strip.plots.sum(plot => plot.ground))
}
