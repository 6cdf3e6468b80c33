// When storms come, and what their waves do to a strip and its ward.
import random
import ./shore { Homes, Plot, PlotIndex, SeaLevel, Strip, plot_count }
import ./waves { Height, Swell }

pub const great_storm_interval = 10
pub const safe_wave = 400  // Homes stand waves up to this height.
const wave_per_home = 60
pub const wrecking_wave = 1200  // Higher waves smash fences and tear out young trees.
const anchored_age = 3
const quiet_years = 5

// What a storm did to one strip.
pub data Landfall { wave: Height, homes_lost: Homes, wrecked: List<PlotIndex> }

fn surge(height: Height, above_high_tide: Int, sea: SeaLevel) -> Swell {
  Swell { height, water: sea + shore.tide_height + above_high_tide, is_surge: true }
}

pub fn is_great_year(year: Int) -> Bool { year % great_storm_interval == 0 }

pub fn next_great_year(year: Int) -> Int { year.round_up(great_storm_interval) }

pub fn great_storm(year: Int, sea: SeaLevel) -> Swell {
  surge(1200 + 45 * year, 400 + 15 * year, sea)
}

// Great storms keep to a calendar that the player knows. Lesser ones come without warning.
pub fn storm_of(year: Int, sea: SeaLevel, edit rng: random.Rng) -> Swell? {
  claim if 1 <= year <= 5 { result is none }
  claim if year % 10 == 0 { result == great_storm(year, sea) }
  claim if result is some(swell) { swell.is_surge and swell.water > sea + 1000 }

  if is_great_year(year) { return great_storm(year, sea) }
  if year <= quiet_years or rng.below(10) >= 3 { return none }
  surge(rng.between(800, 1200) + 20 * year, rng.between(200, 500), sea)
}

// A home goes for each 6 cm, or part of it, that the wave is over 0.40 m.
pub spec fn is_toll(lost: Int, wave: Int, homes: Int) -> Bool {
  0 <= lost <= homes
    and (lost == 0 or wave > 400 + 60 * (lost - 1))
    and (lost == homes or wave <= 400 + 60 * lost)
}

pub fn homes_taken(wave: Height, homes: Homes) -> Homes {
  claim is_toll(result, wave, homes)

  min(max(wave - safe_wave, 0).ceil_div(wave_per_home), homes)
}

// A plot loses its fence and any trees under three years old if the wave up its path is over 1.20
// m.
pub spec fn battered_plot(strip: Strip, at: PlotIndex, swell: Swell) -> Plot {
  plot = strip.plots[at]
  if waves.on_plot(strip, at, swell) <= 1200 { return plot }
  is_anchored = plot.stand is some(stand) and stand.age >= 3
  Plot { ..plot, fence_years: 0, stand: if is_anchored { plot.stand } else { none } }
}

pub spec fn battered(strip: Strip, swell: Swell) -> Strip {
  claim result.homes == strip.homes - homes_taken(waves.across(strip.plots, swell), strip.homes)
  claim every at in 0..plot_count { result.plots[at] == battered_plot(strip, at, swell) }

  var after = strip
  for at in 0..plot_count { after.plots[at] = battered_plot(strip, at, swell) }
  after.homes -= homes_taken(waves.across(strip.plots, swell), strip.homes)
  after
}

// A strip that gave more shelter meets lower waves, so it still gives more after the storm.
pub proof fn shelter_outlasts_a_storm(low: Strip, high: Strip, swell: Swell) {
  require every at in 0..plot_count { waves.shelters_no_more(low.plots[at], high.plots[at]) }

  claim every at in 0..plot_count {
    waves.on_plot(high, at, swell) <= waves.on_plot(low, at, swell)
  }

  claim every at in 0..plot_count {
    waves.shelters_no_more(battered(low, swell).plots[at], battered(high, swell).plots[at])
  }

  prove every at in 0..plot_count {
    waves.on_plot(high, at, swell) <= waves.on_plot(low, at, swell)
  } by {
    waves.shelter_never_worsens_a_wave(low, high, at, swell)
  }
}

pub fn strike(edit strip: Strip, swell: Swell) -> Landfall {
  claim strip == battered(old strip, swell)
  claim every at in 0..plot_count {
    result.wrecked.has(at) == (strip.plots[at] != (old strip).plots[at])
  }

  claim is_toll(result.homes_lost, result.wave, (old strip).homes)
  claim result.wave == waves.across((old strip).plots, swell)
  claim strip.homes == (old strip).homes - result.homes_lost
  claim every at in 0..plot_count { strip.plots[at].ground == (old strip).plots[at].ground }

  before = copy strip
  var wrecked = List<PlotIndex>()
  for at in 0..plot_count {
    if waves.on_plot(before, at, swell) <= wrecking_wave { continue }
    edit plot = strip.plots[at]
    plot.fence_years = 0
    if plot.stand is some(stand) and stand.age < anchored_age { plot.stand = none }
    if plot != before.plots[at] { wrecked.push(at) }
  }

  wave = waves.across(before.plots, swell)
  homes_lost = homes_taken(wave, strip.homes)
  strip.homes -= homes_lost
  Landfall { wave, homes_lost, wrecked }
}
