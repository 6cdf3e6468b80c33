// Waves run up one strip from the open sea. Only shallow water, fences and trees lower them.
import ./shore { Plot, PlotIndex, SeaLevel, Strip }

pub type Height = Int where 0 <= it <= 5000
pub type WaterLevel = Int where 0 <= it <= 4000

// The waves on the open sea, and the level of the water that carries them. A storm's surge
// lifts them over a brush fence almost whole.
pub data Swell { height: Height, water: WaterLevel, is_surge: Bool }

// Ordinary weather, halfway up the tide.
pub fn everyday(sea: SeaLevel) -> Swell {
  Swell { height: 400, water: sea + shore.tide_height / 2, is_surge: false }
}

spec fn is_open_water(plot: Plot, swell: Swell) -> Bool {
  not plot.has_roots()
    and plot.fence_years == 0
    and 4 * (swell.water - plot.ground) >= 5 * swell.height
}

// The wave that gets onto a plot: it breaks at four fifths of the depth, and then meets any fence.
fn entering(plot: Plot, wave: Height, swell: Swell) -> Height {
  claim result <= wave
  claim if plot.ground >= swell.water { result == 0 }
  claim if plot.fence_years == 0 and 4 * (swell.water - plot.ground) >= 5 * wave { result == wave }

  depth = max(swell.water - plot.ground, 0)
  broken = min(wave, depth * 4 / 5)
  if not plot.has_fence() { return broken }
  if swell.is_surge { broken - broken / 20 } else { broken / 2 }
}

// The wave that gets through a plot's trees. A creek is a gap that costs a tenth of their drag.
fn leaving(plot: Plot, wave: Height) -> Height {
  claim result <= wave
  claim if not plot.has_roots() { result == wave }

  some(stand) = plot.stand else return wave
  lost = wave * stand.species.drag * stand.vigor() / 10_000
  wave - if plot.has_creek { lost * 9 / 10 } else { lost }
}

// What's left of a swell after it crosses these plots, from the last to the first.
pub fn across(path: [Plot], swell: Swell) -> Height {
  claim result <= swell.height
  claim if every plot in path { is_open_water(plot, swell) } { result == swell.height }
  claim if any plot in path { plot.ground >= swell.water } { result == 0 }

  var wave = swell.height
  for plot in reverse path { wave = leaving(plot, entering(plot, wave, swell)) }
  wave
}

// The wave that the mud and the trees of one plot have to stand.
pub fn on_plot(strip: Strip, at: PlotIndex, swell: Swell) -> Height {
  claim result <= swell.height

  entering(strip.plots[at], across(strip.plots[at + 1..], swell), swell)
}

pub proof fn nothing_behind_a_plot_shelters_it(a: Strip, b: Strip, at: PlotIndex, swell: Swell) {
  require a.plots[at..] == b.plots[at..]

  claim on_plot(a, at, swell) == on_plot(b, at, swell)
}
