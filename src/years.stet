// The passing of a year: the sea rises, mud settles, any storm strikes, trees grow, and works wear.
part of game

const silting_interval = 3

pub data Storm { swell: Swell, landfalls: [Landfall; strip_count] }

pub data YearReport {
  year: Years,
  sea_rise: Int,
  at_dam: Passage? = none,
  budget: mud.Budget,
  storm: Storm?,
  events: [List<forest.Event>; strip_count],
  silted_up: [PlotIndex?; strip_count],  // The plot on each strip that lost its creek.
}

pub fn Game.advance(edit self) -> YearReport {
  require @ending() is none
  spec start = old @shore

  // SPEC.md's three rules come first. Mud that settles is taken from the supply, unit for unit: the
  // ground gains what the river brought, less what the ebb took away.
  claim mud.volume(@shore) == mud.volume(old @shore) + result.budget.river - result.budget.to_sea
  claim mud_is_shared(start, @shore, result.budget)

  // Seedlings establish only within their range. The second claim covers the first, which stays
  // because it gives that rule by itself.
  claim every index, end in @shore.strips {
    seedlings_keep_to_range(start.strips[index], end, @shore.sea)
  }

  claim every index, end in @shore.strips {
    forest_has_grown(start.strips[index], end, @shore.sea, result.storm)
  }

  // A ward's wave is weakened only by what lies along its own strip, and nothing else takes homes.
  claim every index, end in @shore.strips {
    ward_pays_for_its_wave(after_mud(start.strips[index], end), end.homes, index, result.storm)
  }

  // The river keeps to the range that the warnings and the forecast go by. This stays beside the
  // exact claim below, since that one only bounds it through `weather`.
  claim leanest_on_coast(old self) <= result.budget.river <= richest_on_coast(old self)

  // Every coast gets the seed's storm, and its own river goes up and down with the bay's.
  claim result.storm?.swell == weather(@seed, @years_passed).1
  claim result.budget.river == leanest_on_coast(old self) + weather(@seed, @years_passed).0 - 1100

  // The dam makes and loses no mud, what goes on is the shore's river, and none stays sluiced.
  claim (result.at_dam is not none) == (@coast == :dam)
  claim if result.at_dam is some(passage) {
    passage.came_down == weather(@seed, @years_passed).0
      and mud_behind(old @dam) + passage.came_down == result.budget.river + mud_behind(@dam)
      and passage.went_on == result.budget.river
      and passage.held == mud_behind(@dam)
      and @dam?.held == passage.held
      and passage.held == ((old @dam)?.held else 0) + 1000
  }

  // The great storm comes when the forecast said, on the year's new sea.
  claim if @years_passed % 10 == 0 {
    result.storm?.swell == storms.great_storm(@years_passed, @shore.sea)
  }

  claim if @years_passed <= 5 { result.storm is none }
  claim @years_passed == old @years_passed + 1 and result.year == @years_passed
  claim @seed == old @seed and @coast == old @coast and @shore.sea == sea_after(@years_passed)
  claim @purse.wood == old @purse.wood and @purse.labor == 6 + @shore.homes() / 10
  claim @ledger == blank_ledger and @purse.wood_spent == 0

  @years_passed += 1
  year = @years_passed
  sea = sea_after(year)
  sea_rise = sea - @shore.sea
  @shore.sea = sea

  // Each year has its own generator, so that no order can change the weather. Every coast draws
  // the bay's river from it, and so goes on to draw the same storm.
  var rng = random.stream(@seed, year)
  came_down = rivers.came_down(@coast, rng.between(leanest_on_bay, richest_on_bay))
  var at_dam: Passage? = none
  if edit @dam is some(dam) { at_dam = dam.pass_year(came_down) }
  budget = mud.settle(edit @shore, at_dam?.went_on else came_down)
  spec settled = @shore

  var storm: Storm? = none
  if storms.storm_of(year, sea, edit rng) is some(swell) { storm = strike_all(edit @shore, swell) }
  spec struck = @shore

  var events = [List<forest.Event>(); strip_count]
  var silted_up: [PlotIndex?; strip_count] = [none; strip_count]
  for index in 0..strip_count {
    invariant every done in 0..index {
      every at in 0..plot_count {
        forest.may_grow_into(struck.strips[done], at, sea, @shore.strips[done].plots[at].stand)
      }
    }

    events[index] = forest.grow(edit @shore.strips[index], sea, edit rng)
    silted_up[index] = wear(edit @shore.strips[index], year)
  }

  prove every index in 0..strip_count {
    after_mud((old @shore).strips[index], @shore.strips[index]) == settled.strips[index]
  }

  prove every index in 0..strip_count {
    every at in 0..plot_count {
      shore.time_underwater(settled.strips[index], at, sea)
        == shore.time_underwater(struck.strips[index], at, sea)
    }
  } by {
    shore.only_ground_and_creeks_set_flooding(settled.strips[index], struck.strips[index], sea)
  }

  @purse = Purse { labor: yearly_labor(@shore), wood: @purse.wood }
  @ledger = blank_ledger
  YearReport { year, sea_rise, at_dam, budget, storm, events, silted_up }
}

fn strike_all(edit shore: Shore, swell: Swell) -> Storm {
  claim shore.sea == old shore.sea and result.swell == swell
  claim every index in 0..strip_count {
    shore.strips[index] == storms.battered((old shore).strips[index], swell)
  }

  claim every index in 0..strip_count {
    ward_pays_for_its_wave((old shore).strips[index], shore.strips[index].homes, index, result)
  }

  claim mud.volume(shore) == mud.volume(old shore)

  var landfalls = [Landfall { wave: 0, homes_lost: 0, wrecked: [] }; strip_count]
  for index in 0..strip_count {
    landfalls[index] = storms.strike(edit shore.strips[index], swell)
  }

  Storm { swell, landfalls }
}

// Fences rot, and every few years a creek silts up by one plot from its inland end. Returns that
// plot.
fn wear(edit strip: Strip, year: Years) -> PlotIndex? {
  claim every at in 0..plot_count {
    (result == at) == ((old strip).plots[at].has_creek and not strip.plots[at].has_creek)
  }

  claim mud.strip_volume(strip) == mud.strip_volume(old strip)
  claim strip.homes == (old strip).homes
  claim every at in 0..plot_count {
    strip.plots[at].ground == (old strip).plots[at].ground
      and strip.plots[at].stand == (old strip).plots[at].stand
  }

  for edit plot in strip.plots { plot.fence_years = max(plot.fence_years - 1, 0) }
  if year % silting_interval != 0 { return none }
  head = try strip.plots.find_where(plot => plot.has_creek)
  strip.plots[head].has_creek = false
  head
}
