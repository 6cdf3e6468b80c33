// Whole games by the simple players, to test that the choices in the game matter.
import random
import ./coasts { Coast }
import ./game { Game }
import ./news
import ./players { Style, do_nothing, fence_in_rotation, fence_one_band, plant_blindly, play }
import ./shore { Strip }

test "a village that does nothing is abandoned" (seed: u32) {
  expect do_nothing(seed, each(Coast.all)).ending() == :abandoned
}

test "careful work saves the village" (seed: u32) { expect play(seed, Style {}).ending() == :saved }

// This is the one seed of the first 100,000 on which the usual player loses, by one home.
test "a shore that beats the usual player can still be saved" {
  expect play(89_317, Style { creeks: false }).ending() == :saved
}

fn wins_in(seeds: Size, coast: Coast, style: Style) -> Int {
  List.filled_by(seeds, seed => play(u32(seed), style, coast)).count(end => end.ending() == :saved)
}

// Of the delta's first 100,000 seeds, the usual player wins 94,903, and this one wins 95,752.
const wary = Style { last_cut: 6 }

test "careful work saves each coast on over 95% of its first 300 seeds" {
  set_time_limit(120s)
  expect wins_in(300, each(Coast.all), wary) > 285
}

test "the delta needs cedar, the ponds need creeks, and the dam mostly needs its sluice" {
  expect wins_in(40, :delta, Style { ..wary, cedar: false }) == 0
  expect wins_in(40, :ponds, Style { ..wary, creeks: false }) == 0
  expect wins_in(40, :dam, Style { ..wary, sluices: false }) <= 10
}

fn homes_over_seeds(style: Style) -> Int {
  List.filled_by(8, seed => play(u32(seed), style).shore.homes()).sum()
}

test "every kind of job earns its keep" {
  best = homes_over_seeds(Style {})
  expect homes_over_seeds(Style { creeks: false }) < best
  expect homes_over_seeds(Style { fences: false }) < best
  expect homes_over_seeds(Style { cutting: :no_trees }) < best
}

test "only fencing the flats loses, and so does cutting every grown tree" {
  style = each(Style { plants: false }, Style { cutting: :grown_trees })
  expect play(u32(each(0..4)), style, each(Coast.all)).ending() == :abandoned
}

test "with no old forest, fences alone lose, whichever rows are kept fenced" (seed: u32) {
  var rng = random.new(seed)
  coast = each(Coast.delta, :ponds)
  innermost = each(0, rng.below(12))
  expect fence_one_band(seed, coast, innermost, edit rng).ending() == :abandoned
}

test "fencing the delta's first four rows in rotation loses it" {
  end = fence_in_rotation(1, :delta, 4)
  expect end.ending() == :abandoned
  expect news.verdict(end, :abandoned)
    == "Only 38 of 60 homes stand. In year 12 the village moves inland. You lose."
}

test "where old forest stands, fences alone can win" {
  expect fence_in_rotation(24, :dam, 5).ending() == :saved
}

test "blind planting usually wins the dam without sluicing" {
  endings = List.filled_by(40, seed => plant_blindly(u32(seed), :dam).ending())
  expect endings.count(ending => ending == :saved) == 35
}

// The index just past a strip's outermost trees.
fn forest_edge(strip: Strip) -> Int {
  (strip.plots.find_last_where(plot => plot.has_roots()) else -1) + 1
}

test "a tended forest walks seaward, though the sea has risen" {
  seed = u32(each(0..4))
  for index, strip in play(seed, Style {}).shore.strips {
    expect forest_edge(strip) >= forest_edge(Game.new(seed).shore.strips[index]) + 4
  }
}
