// When storms come, and what their waves do to a strip and its ward.
import random
import ./shore { Homes, PlotIndex, SeaLevel, Strip, plot_count }
import ./waves { Height, Swell }

pub const great_storm_interval = 10
pub const safe_wave = 400  // Homes stand waves up to this height.
const wave_per_home = 60
const wrecking_wave = 1200  // Higher waves smash fences and tear out young trees.
const anchored_age = 3
const quiet_years = 5

// What a storm did to one strip.
pub data Landfall { wave: Height, homes_lost: Homes, wrecked: List<PlotIndex> }

fn surge(height: Height, above_high_tide: Int, sea: SeaLevel) -> Swell {
  Swell { height, water: sea + shore.tide_height + above_high_tide, is_surge: true }
}

pub fn is_great_year(year: Int) -> Bool { year % great_storm_interval == 0 }

pub fn next_great_year(year: Int) -> Int { year.round_up(great_storm_interval) }

pub fn great_storm(year: Int, sea: SeaLevel) -> Swell {
  surge(1200 + 45 * year, 400 + 15 * year, sea)
}

// Great storms keep to a calendar that the player knows. Lesser ones come without warning.
pub fn storm_of(year: Int, sea: SeaLevel, edit rng: random.Rng) -> Swell? {
  if is_great_year(year) { return great_storm(year, sea) }
  if year <= quiet_years or rng.below(10) >= 3 { return none }
  surge(rng.between(800, 1200) + 20 * year, rng.between(200, 500), sea)
}

pub fn homes_taken(wave: Height, homes: Homes) -> Homes {
  claim result <= homes
  claim (result > 0) == (wave > safe_wave and homes > 0)

  min(max(wave - safe_wave, 0).ceil_div(wave_per_home), homes)
}

pub fn strike(edit strip: Strip, swell: Swell) -> Landfall {
  claim result.wave == waves.across((old strip).plots, swell)
  claim strip.homes == (old strip).homes - result.homes_lost
  claim if result.wave <= safe_wave { strip.homes == (old strip).homes }
  claim every at in 0..plot_count { strip.plots[at].ground == (old strip).plots[at].ground }

  before = copy strip
  var wrecked = List<PlotIndex>()
  for at in 0..plot_count {
    if waves.on_plot(before, at, swell) <= wrecking_wave { continue }
    edit plot = strip.plots[at]
    plot.fence_years = 0
    if plot.stand is some(stand) and stand.age < anchored_age { plot.stand = none }
    if plot != before.plots[at] { wrecked.push(at) }
  }

  wave = waves.across(before.plots, swell)
  homes_lost = homes_taken(wave, strip.homes)
  strip.homes -= homes_lost
  Landfall { wave, homes_lost, wrecked }
}
