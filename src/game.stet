// The state of one game, the player's orders, and the passing of a year.
import random
import ./forest
import ./mud
import ./shore { PlotIndex, SeaLevel, Shore, Strip, StripIndex, strip_count }
import ./storms { Landfall }
import ./waves { Swell }
import ./works { Job, Refusal }

pub const last_year = 30
pub const homes_needed = 40
const silting_interval = 3

pub type Years = Int where 0 <= it <= last_year

// Labor lasts for the year. Wood keeps, and a load of it pays for one day of labor.
pub data Purse { labor: Size, wood: Size }

pub type Game {
  pub readonly seed: u32,
  pub readonly years_passed: Years = 0,
  pub readonly coast: Shore,
  pub readonly purse: Purse,
}

pub type Ending = saved | abandoned

pub data Receipt { cost: Size, wood_cut: Size }

pub data Storm { swell: Swell, landfalls: [Landfall; strip_count] }

pub data YearReport {
  year: Years,
  sea_rise: Int,
  budget: mud.Budget,
  storm: Storm?,
  events: [List<forest.Event>; strip_count],
}

// The rise quickens, from one centimeter in the first year to two and a half in the last.
pub fn sea_after(years: Years) -> SeaLevel { 10 * years + years * years / 4 }

fn yearly_labor(coast: Shore) -> Size { 6 + coast.homes() / 10 }

pub fn Game.new(seed: u32) -> Game {
  var rng = random.stream(seed, 0)
  coast = Shore.new(edit rng)
  Game { seed, purse: Purse { labor: yearly_labor(coast), wood: 0 }, coast }
}

// The year that the player is giving orders for.
pub fn Game.year(self) -> Int { @years_passed + 1 }

pub fn Game.ending(self) -> Ending? {
  if @coast.homes() < homes_needed {
    :abandoned
  } else if @years_passed == last_year {
    :saved
  } else {
    none
  }
}

// Does one job on one plot. It's paid for with the year's labor first, and then with wood.
pub fn Game.order(edit self, job: Job, index: StripIndex, at: PlotIndex) -> Receipt {
  spec strip = (old @coast).strips[index]
  spec means = (old @purse).labor + (old @purse).wood
  claim succeeds
    == (works.refusal(job, strip, at, old @coast.sea) is none
      and works.cost(job, strip, at) <= means)
  claim if fails { identical(self, old self) }
  claim if succeeds {
    result.cost == works.cost(job, strip, at)
      and @purse.labor + @purse.wood == means - result.cost + result.wood_cut
  }

  claim if @purse.wood < old @purse.wood { @purse.labor == 0 }
  claim mud.volume(@coast) == mud.volume(old @coast)
  claim @coast.homes() == (old @coast).homes()

  if works.refusal(job, @coast.strips[index], at, @coast.sea) is some(reason) { fail reason }
  cost = works.cost(job, @coast.strips[index], at)
  if cost > @purse.labor + @purse.wood { fail Refusal.cannot_pay }

  wood_cut = works.carry_out(job, edit @coast.strips[index], at)
  from_labor = min(cost, @purse.labor)
  @purse = Purse {
    labor: @purse.labor - from_labor,
    wood: @purse.wood - (cost - from_labor) + wood_cut,
  }

  Receipt { cost, wood_cut }
}

fn strike_all(edit coast: Shore, swell: Swell) -> Storm {
  claim mud.volume(coast) == mud.volume(old coast)

  // Each ward meets what's left of the waves after its own strip, whatever grows on the others.
  claim every index in 0..strip_count {
    result.landfalls[index].wave == waves.across((old coast).strips[index].plots, swell)
  }

  claim every index in 0..strip_count {
    if result.landfalls[index].wave <= storms.safe_wave {
      coast.strips[index].homes == (old coast).strips[index].homes
    }
  }

  var landfalls = [Landfall { wave: 0, homes_lost: 0, wrecked: [] }; strip_count]
  for index in 0..strip_count {
    landfalls[index] = storms.strike(edit coast.strips[index], swell)
  }

  Storm { swell, landfalls }
}

// Fences rot, and every few years a creek silts up by one plot from its inland end.
fn wear(edit strip: Strip, year: Years) {
  claim mud.strip_volume(strip) == mud.strip_volume(old strip)
  claim strip.homes == (old strip).homes

  for edit plot in strip.plots { plot.fence_years = max(plot.fence_years - 1, 0) }
  if year % silting_interval == 0 and strip.plots.find_where(plot => plot.has_creek) is some(head) {
    strip.plots[head].has_creek = false
  }
}

pub fn Game.advance(edit self) -> YearReport {
  require @ending() is none

  // Over the whole year, the ground gains what the river brought, less what the ebb took away.
  claim mud.volume(@coast) == mud.volume(old @coast) + result.budget.river - result.budget.to_sea
  claim every index in 0..strip_count {
    if @coast.strips[index].homes != (old @coast).strips[index].homes {
      result.storm is some(storm) and storm.landfalls[index].wave > storms.safe_wave
    }
  }

  @years_passed += 1
  year = @years_passed
  sea = sea_after(year)
  sea_rise = sea - @coast.sea
  @coast.sea = sea

  // Each year has its own generator, so that no order can change the weather.
  var rng = random.stream(@seed, year)
  budget = mud.settle(edit @coast, rng.between(1100, 1500))

  var storm: Storm? = none
  if storms.storm_of(year, sea, edit rng) is some(swell) { storm = strike_all(edit @coast, swell) }

  var events = [List<forest.Event>(); strip_count]
  for index in 0..strip_count {
    events[index] = forest.grow(edit @coast.strips[index], sea, edit rng)
    wear(edit @coast.strips[index], year)
  }

  @purse.labor = yearly_labor(@coast)
  YearReport { year, sea_rise, budget, storm, events }
}
