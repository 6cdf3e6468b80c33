// Waves run up one strip from the open sea. Only shallow water, fences and trees lower them.
import ./shore { Plot, PlotIndex, SeaLevel, Strip }

pub type Height = Int where 0 <= it <= 5000
pub type WaterLevel = Int where 0 <= it <= 4000

// The waves on the open sea, and the level of the water that carries them. A storm's surge
// lifts them over a brush fence almost whole.
pub data Swell { height: Height, water: WaterLevel, is_surge: Bool }

// Ordinary weather, halfway up the tide.
pub fn everyday(sea: SeaLevel) -> Swell {
  Swell { height: 400, water: sea + shore.tide_height / 2, is_surge: false }
}

// A wave this high meets no fence on the plot, and the water is too deep to break it.
spec fn lets_in(plot: Plot, wave: Int, swell: Swell) -> Bool {
  plot.fence_years == 0 and 4 * (swell.water - plot.ground) >= 5 * wave
}

spec fn is_open_water(plot: Plot, swell: Swell) -> Bool {
  not plot.has_roots() and lets_in(plot, swell.height, swell)
}

// The wave that gets onto a plot: it breaks at four fifths of the depth, and then meets any fence.
fn entering(plot: Plot, wave: Height, swell: Swell) -> Height {
  claim result <= wave
  claim if plot.ground >= swell.water { result == 0 }
  claim if plot.fence_years == 0 and 4 * (swell.water - plot.ground) >= 5 * wave { result == wave }

  depth = max(swell.water - plot.ground, 0)
  broken = min(wave, depth * 4 / 5)
  if not plot.has_fence() { return broken }
  if swell.is_surge { broken - broken / 20 } else { broken / 2 }
}

// The wave that gets through a plot's trees. A creek is a gap that costs a tenth of their drag.
fn leaving(plot: Plot, wave: Height) -> Height {
  claim result <= wave
  claim if not plot.has_roots() { result == wave }
  claim if plot.stand is some(stand) and stand.is_grown() and stand.stress == 0 and wave >= 100 {
    result < wave
  }

  some(stand) = plot.stand else return wave
  lost = wave * stand.species.drag * stand.vigor() / 10_000
  wave - if plot.has_creek { lost * 9 / 10 } else { lost }
}

// `across` as a recursion, for proofs about one plot of a path.
spec fn plot_by_plot(path: [Plot], swell: Swell) -> Height {
  plot = path.first() else return swell.height
  leaving(plot, entering(plot, plot_by_plot(path[1..], swell), swell))
}

// What's left of a swell after it crosses these plots, from the last to the first.
pub fn across(path: [Plot], swell: Swell) -> Height {
  claim result == plot_by_plot(path, swell)
  claim result <= swell.height
  claim if every plot in path { is_open_water(plot, swell) } { result == swell.height }
  claim if any plot in path { plot.ground >= swell.water } { result == 0 }
  claim if not swell.is_surge and any plot in path { plot.fence_years > 0 } {
    2 * result <= swell.height
  }

  var wave = swell.height
  for plot in reverse path { wave = leaving(plot, entering(plot, wave, swell)) }
  wave
}

// The wave that the mud and the trees of one plot have to stand.
pub fn on_plot(strip: Strip, at: PlotIndex, swell: Swell) -> Height {
  spec arriving = across(strip.plots[at + 1..], swell)
  claim result <= swell.height
  claim across(strip.plots[at..], swell) <= result <= arriving

  // Only the plot's own fence and depth lower what arrives. Its trees don't shelter themselves.
  claim if lets_in(strip.plots[at], arriving, swell) { result == arriving }

  // A fence on the plot, or anywhere farther out, at least halves everyday waves.
  claim if not swell.is_surge and any plot in strip.plots[at..] { plot.fence_years > 0 } {
    2 * result <= swell.height
  }

  entering(strip.plots[at], across(strip.plots[at + 1..], swell), swell)
}

pub proof fn nothing_behind_a_plot_shelters_it(a: Strip, b: Strip, at: PlotIndex, swell: Swell) {
  require a.plots[at..] == b.plots[at..]

  claim on_plot(a, at, swell) == on_plot(b, at, swell)
}

// This holds at each plot of any path, whatever the wave has crossed already.
pub proof fn a_wave_drops_only_at_an_obstacle(path: [Plot], at: Size, swell: Swell) {
  require at < path.size

  spec arriving = across(path[at + 1..], swell)
  claim across(path[at..], swell) <= arriving
  claim if not path[at].has_roots() and lets_in(path[at], arriving, swell) {
    across(path[at..], swell) == arriving
  }
}

// So distance alone protects nobody.
pub proof fn open_water_changes_nothing(path: [Plot], at: Size, swell: Swell) {
  require at < path.size, is_open_water(path[at], swell)

  claim across(path.without(at), swell) == across(path, swell)

  if at > 0 { open_water_changes_nothing(path[1..], at - 1, swell) }
}

// `high` has ground as high as `low`'s or higher, the same creek, and any fence or trees of
// `low`'s.
pub spec fn shelters_no_more(low: Plot, high: Plot) -> Bool {
  low.ground <= high.ground
    and low.has_creek == high.has_creek
    and low.fence_years <= high.fence_years
    and (low.stand is none or low.stand == high.stand)
}

proof fn trees_keep_waves_in_order(plot: Plot, lesser: Height, greater: Height) {
  require lesser <= greater

  claim leaving(plot, lesser) <= leaving(plot, greater)
}

pub proof fn sheltered_path_is_calmer(low: [Plot], high: [Plot], swell: Swell) {
  require low.size == high.size, every at in 0..low.size { shelters_no_more(low[at], high[at]) }

  claim plot_by_plot(high, swell) <= plot_by_plot(low, swell)

  if low.size > 0 {
    sheltered_path_is_calmer(low[1..], high[1..], swell)
    trees_keep_waves_in_order(
      low[0],
      entering(high[0], plot_by_plot(high[1..], swell), swell),
      entering(low[0], plot_by_plot(low[1..], swell), swell),
    )
  }
}

pub proof fn shelter_never_worsens_a_wave(low: Strip, high: Strip, at: PlotIndex, swell: Swell) {
  require every near in 0..shore.plot_count { shelters_no_more(low.plots[near], high.plots[near]) }

  claim on_plot(high, at, swell) <= on_plot(low, at, swell)

  sheltered_path_is_calmer(low.plots[at + 1..], high.plots[at + 1..], swell)
}
