import ./model
import ./players { Style, give_orders }
import ./samples { flat_strip }

fn total_ground(shore: Shore) -> Int {
  shore.strips.sum(strip => strip.plots.sum(plot => plot.ground))
}

// A ward that's rebuilt each year lets the game see all 30.
fn report_of_rebuilt(edit game: Game) -> YearReport {
  for edit strip in game.shore.strips { strip.homes = 20 }
  game.advance()
}

test "fewer homes give less labor, and it doesn't pile up" {
  var game = Game.new(1)
  _ = game.advance()
  expect game.purse.labor == 12
  game.shore.strips[0].homes = 5
  _ = game.advance()
  expect game.purse.labor == 10
}

test "a fence lasts four years, and a creek silts up from its head" {
  var strip = flat_strip(0)
  strip.plots[9].fence_years = shore.fence_life
  for edit plot in strip.plots[15..] { plot.has_creek = true }
  for year in 1..=2 { expect wear(edit strip, year) is none }
  expect wear(edit strip, 3) == 15
  expect strip.plots[9].has_fence()
  expect wear(edit strip, 4) is none
  expect not strip.plots[9].has_fence()
  expect not strip.plots[15].has_creek and strip.plots[16..].all(plot => plot.has_creek)
}

test "a dam can hold a whole game's mud, and let it all go in one year" {
  var hoarded = Game.new(1, :dam)
  for _ in 0..29 { _ = report_of_rebuilt(edit hoarded) }
  for edit strip in hoarded.shore.strips { strip.homes = 20 }
  var emptied = copy hoarded
  expect hoarded.advance().at_dam?.held == 30_000

  emptied.purse.wood = 1000
  for left in reverse 0..58 { expect emptied.open_sluice() == 500 * left }
  expect emptied.open_sluice() fails :no_mud
  before = total_ground(emptied.shore)
  report = emptied.advance()
  expect 29_100 <= report.budget.river <= 29_500 and report.at_dam?.held == 1000
  expect total_ground(emptied.shore) == before + report.budget.river - report.budget.to_sea
}

// This follows the rules through whole games, by the model's ranges and its figure for flooding.
test "whatever is ordered, mud adds up and seedlings keep to their ranges" (
  seed: u32,
  years: List<List<(Job, StripIndex, PlotIndex)>>,
) {
  var game = Game.new(seed, each(Coast.all)), mud_ashore = total_ground(game.shore)
  while game.ending() is none {
    if game.year() % 2 == 0 {
      _ = game.open_sluice() catch _ {}
    }

    for (job, index, at) in years.get(game.years_passed) else [] {
      _ = game.order(job, index, at) catch _ {}
    }

    before = game.shore
    report = game.advance()
    mud_ashore += report.budget.river - report.budget.to_sea
    expect total_ground(game.shore) == mud_ashore

    for index, strip in game.shore.strips {
      judged = model.as_judged(before.strips[index], strip, report.storm?.swell)
      for at, plot in strip.plots {
        some(stand) = plot.stand else continue

        // An ailing stand doesn't age, so one that established earlier may still be 1.
        is_survivor = stand.age > 1 or stand.stress > 0
        if before.strips[index].plots[at].has_roots() and is_survivor { continue }
        expect model.suits(stand.species, model.flooding(judged, at, game.shore.sea))
      }
    }
  }
}

fn expected_fate(judged: Strip, end: Strip, at: Int, sea: Int) -> forest.Fate? {
  some(stand) = judged.plots[at].stand else {
    return if end.plots[at].stand is none { none } else { :self_sown }
  }

  flooding = model.flooding(judged, at, sea)
  if model.suits(stand.species, flooding) {
    if stand.age > 0 { return none }
    return if model.everyday_wave(judged, at, sea) > 250 { :washed_out } else { :established }
  }

  is_wet = List.filled_by(flooding, drier => drier).any(drier => model.suits(stand.species, drier))
  if stand.age == 0 {
    return if is_wet { :too_wet } else { :too_dry }
  }

  if end.plots[at].stand is none {
    return if is_wet { :drowned } else { :dried_out }
  }

  if is_wet { :drowning } else { :drying }
}

// Generated orders are mostly refused, so a careful player keeps the shore busy.
test "each year's report tells what happened on each plot" (
  seed: u32,
  stray: List<(Job, StripIndex, PlotIndex)>,
) {
  var game = Game.new(seed, each(Coast.all))
  while game.ending() is none {
    if stray.get(game.years_passed) is some((job, index, at)) {
      _ = game.order(job, index, at) catch _ {}
    }

    give_orders(edit game, Style {})
    start = game.shore
    sluiced = game.dam?.sluiced else 0
    report = game.advance()
    expect report.sea_rise == game.shore.sea - start.sea
    expect model.river(game.coast, 1100)
      <= report.budget.river - sluiced
      <= model.river(game.coast, 1500)

    for index, end in game.shore.strips {
      judged = model.as_judged(start.strips[index], end, report.storm?.swell)
      var events = List<forest.Event>()
      for at in 0..20 {
        if expected_fate(judged, end, at, game.shore.sea) is some(fate) {
          events.push(forest.Event { at, fate })
        }

        expect end.plots[at].fence_years == max(judged.plots[at].fence_years - 1, 0)
      }

      expect report.events[index] == events
      creek = judged.plots.count(plot => plot.has_creek)
      silted_up = if report.year % 3 == 0 { 1 } else { 0 }
      expect end.plots.map(plot => plot.has_creek)
        == List.filled_by(20, at => at >= 20 - creek + silted_up)

      some(storm) = report.storm else continue
      torn = List
        .filled_by(20, at => at)
        .filter(
          at => judged.plots[at]
            != Plot { ..start.strips[index].plots[at], ground: end.plots[at].ground }
        )
      expect storm.landfalls[index].wrecked.map(at => Int(at)) == torn
    }
  }
}

test "orders don't change the weather" (seed: u32, orders: List<(Job, StripIndex, PlotIndex)>) {
  coast = each(Coast.all)
  var idle = Game.new(seed, coast), busy = Game.new(seed, coast)
  for (job, index, at) in orders {
    _ = busy.order(job, index, at) catch _ {}
  }

  while idle.ending() is none and busy.ending() is none {
    (a, b) = (idle.advance(), busy.advance())
    expect a.budget.river == b.budget.river and a.storm?.swell == b.storm?.swell
  }
}

test "the river and the storms differ from year to year, and from seed to seed" {
  var weather = Set<List<Int>>(), storm_years = Set<List<Int>>()
  for seed in 0..4 {
    var game = Game.new(u32(seed)), rivers = List<Int>(), stormy = List<Int>()
    while game.ending() is none {
      give_orders(edit game, Style {})
      report = game.advance()
      rivers.push(report.budget.river)
      if report.storm is not none { stormy.push(report.year) }
    }

    expect Set.of(rivers).size > 20
    expect stormy[0] > 5 and [10, 20, 30].all(year => stormy.has(year))
    weather.add(rivers)
    storm_years.add(stormy)
  }

  expect weather.size == 4 and storm_years.size == 4
}

test "a seed brings every coast the bay's sea and storms, and its own river" (seed: u32) {
  coast = each(Coast.all)
  var bay = Game.new(seed), other = Game.new(seed, coast)
  for _ in 0..30 {
    (a, b) = (report_of_rebuilt(edit bay), report_of_rebuilt(edit other))
    expect b.sea_rise == a.sea_rise and b.storm?.swell == a.storm?.swell
    expect b.budget.river == model.river(coast, a.budget.river)
    expect (b.at_dam is not none) == (coast == :dam)
  }
}

// A seed is a player's only saved game, so these recorded numbers mustn't change by accident.
test "seed 1 keeps its shore, its weather and its mud" {
  var game = Game.new(1), river = 0, swells = List<(Int, Int, Int)>()
  expect game.shore.sea == 0
  expect game.shore.strips.map(strip => model.volume(strip)) == [2216, 152, -2188]
  while game.ending() is none {
    give_orders(edit game, Style {})
    report = game.advance()
    river += report.budget.river
    if report.storm is some(storm) {
      swells.push((report.year, storm.swell.height, storm.swell.water))
    }
  }

  expect river == 38_485
  expect game.shore.strips.map(strip => model.volume(strip)) == [10_696, 10_808, 8265]
  expect swells == [
    (9, 1267, 1507),
    (10, 1650, 1675),
    (12, 1287, 1510),
    (13, 1259, 1554),
    (15, 1431, 1541),
    (16, 1321, 1636),
    (20, 2100, 2000),
    (25, 1453, 1632),
    (27, 1423, 1770),
    (30, 2550, 2375),
  ]
}
