// The ground and what stands on it. Heights are in millimeters above the first year's mean sea.
import random
import ./species { Percent, Species }

pub const strip_count = 3
pub const plot_count = 20
pub const homes_per_ward = 20
pub const tide_height = 1000  // High tide is this far above mean sea, and low tide as far below.
pub const bedrock = -2000
pub const fence_life = 4
pub const max_stress = 3

pub type Ground = Int where bedrock <= it <= 2000
pub type SeaLevel = Int where 0 <= it <= 1000
pub type StripIndex = Int where 0 <= it < strip_count
pub type PlotIndex = Int where 0 <= it < plot_count
pub type Homes = Int where 0 <= it <= homes_per_ward
pub type FenceYears = Int where 0 <= it <= fence_life
pub type Stress = Int where 0 <= it <= max_stress

// The trees on one plot. At age 0 they're seedlings that haven't established. Stress counts the
// years out of their flooding range that they haven't recovered from.
pub data Stand { species: Species, age: u16 = 0, stress: Stress = 0 }

pub data Plot {
  ground: Ground,
  stand: Stand? = none,
  fence_years: FenceYears = 0,
  has_creek: Bool = false,
}

// A line of plots, from a ward of the village at index 0 out to the open sea.
pub data Strip { plots: [Plot; plot_count], homes: Homes = homes_per_ward }

pub data Shore { sea: SeaLevel = 0, strips: [Strip; strip_count] }

pub fn strip_name(index: StripIndex) -> Str { ["A", "B", "C"][index] }

pub fn Stand.is_grown(self) -> Bool { @age >= @species.years_to_grow }

// How much a stand does, as a percent of what a grown, healthy one would.
pub fn Stand.vigor(self) -> Percent {
  growth = min(Int(@age), @species.years_to_grow) * 100 / @species.years_to_grow
  growth * (max_stress + 1 - @stress) / (max_stress + 1)
}

pub fn Plot.has_fence(self) -> Bool { @fence_years > 0 }

pub fn Plot.has_roots(self) -> Bool { @stand is some(stand) and stand.age > 0 }

// The species that was planted here this year, if any.
pub fn Plot.seedlings(self) -> Species? {
  if @has_roots() { none } else { @stand?.species }
}

pub fn Shore.homes(self) -> Int { @strips.sum(strip => strip.homes) }

// The share of time that the tide covers ground which drains freely.
pub fn tidal_flooding(ground: Ground, sea: SeaLevel) -> Percent {
  claim if ground >= sea + tide_height { result == 0 }
  claim if ground <= sea - tide_height { result == 100 }
  claim if ground == sea { result == 50 }

  ((sea + tide_height - ground) * 100 / (2 * tide_height)).clamp(0, 100)
}

spec fn highest_ground(plots: [Plot]) -> Int {
  claim every plot in plots { plot.ground <= result }
  claim plots.size == 0 or any plot in plots { plot.ground == result }

  last = plots.last() else return bedrock
  max(highest_ground(plots[..plots.size - 1]), last.ground)
}

// The rule for flooding as the player is given it, so that no claim has to trust the game's figure:
// a point for each 2 cm below high tide, and one for each centimeter below the ground to seaward.
pub spec fn time_underwater(strip: Strip, at: PlotIndex, sea: SeaLevel) -> Int {
  plot = strip.plots[at]
  from_tide = max(sea + 1000 - plot.ground, 0) / 20
  from_pond = (highest_ground(strip.plots[at..]) - plot.ground) / 10
  min(if plot.has_creek or from_tide == 0 { from_tide } else { from_tide + from_pond }, 100)
}

// Trees and fences don't change how long a plot is underwater.
pub proof fn only_ground_and_creeks_set_flooding(a: Strip, b: Strip, sea: SeaLevel) {
  require every at in 0..plot_count {
    a.plots[at].ground == b.plots[at].ground and a.plots[at].has_creek == b.plots[at].has_creek
  }

  claim every at in 0..plot_count { time_underwater(a, at, sea) == time_underwater(b, at, sea) }
}

// The share of time that a plot is underwater. Higher ground to seaward holds back the ebb, by one
// point for each centimeter, unless a creek drains the plot.
pub fn Strip.flooding(self, at: PlotIndex, sea: SeaLevel) -> Percent {
  claim result == time_underwater(self, at, sea)
  claim result >= tidal_flooding(@plots[at].ground, sea)
  claim if @plots[at].has_creek { result == tidal_flooding(@plots[at].ground, sea) }

  plot = @plots[at]
  tidal = tidal_flooding(plot.ground, sea)
  if plot.has_creek or tidal == 0 { return tidal }
  min(tidal + (@sill(at) - plot.ground) / 10, 100)
}

// The highest ground that water must cross to drain from a plot.
fn Strip.sill(self, at: PlotIndex) -> Ground {
  claim result >= @plots[at].ground
  claim result == highest_ground(@plots[at..])

  var highest = @plots[at].ground
  for plot in @plots[at..] { highest = max(highest, plot.ground) }
  highest
}

pub fn Strip.is_ponded(self, at: PlotIndex, sea: SeaLevel) -> Bool {
  @flooding(at, sea) > tidal_flooding(@plots[at].ground, sea)
}

fn bare_slope(top: Ground, fall: Int, edit rng: random.Rng) -> Strip {
  var plots = [Plot { ground: 0 }; plot_count]
  for at, edit plot in plots { plot.ground = top - fall * at + rng.between(-15, 15) }
  Strip { plots }
}

fn Strip.add_old_forest(edit self, species: Species, places: [Int]) {
  for at in places { @plots[at].stand = Stand { species, age: 12 } }
}

// A has the last of the old forest, B has the bank of an abandoned fish pond, and C has worn low.
pub fn Shore.new(edit rng: random.Rng) -> Shore {
  var a = bare_slope(680, 60, edit rng)
  a.add_old_forest(:cedar, [0, 1, 2])
  a.add_old_forest(:red, [4, 5])

  var b = bare_slope(520, 55, edit rng)
  b.plots[5].ground += 200
  b.add_old_forest(:red, [5])
  b.add_old_forest(:apple, [7])

  var c = bare_slope(460, 60, edit rng)
  c.add_old_forest(:red, [1])

  Shore { strips: [a, b, c] }
}
