// The dangers that this year's seedlings will be judged by, once the sea and the mud have moved.
// It goes by all that the river can bring to this shore, and by no storm but the great one that the
// player knows of, so it gives away none of the weather.
part specs/outlook

import ./forest { seedling_wave_limit }
import ./game { Game, Storm, leanest_on_coast, richest_on_coast, under_risen_sea }
import ./lookahead { ComingYear }
import ./mud
import ./places { Place }
import ./shore { PlotIndex, Shore, Stand, Strip, StripIndex, plot_count, strip_count }
import ./species { Percent }
import ./storms
import ./waves { Swell }

pub type Danger = torn_out | rough_water | too_dry | too_wet

// Whether a danger comes with no river, with only some, or with every one. Each is surer than the
// last.
pub type Risk = safe | possible | certain

pub data Warning { place: Place, danger: Danger, risk: Risk }

// Whether waves would tear out, or else wash out, seedlings on a plot after this river.
fn is_wave_too_high(
  danger: Danger,
  coming: ComingYear,
  river: Size,
  index: StripIndex,
  at: PlotIndex,
) -> Bool {
  if danger == :torn_out {
    swell = coming.great_storm else return false
    return waves.on_plot(coming.after_tides(river, index), at, swell) > storms.wrecking_wave
  }

  var strip = coming.after_tides(river, index)
  if coming.great_storm is some(swell) { _ = storms.strike(edit strip, swell) }
  waves.on_plot(strip, at, waves.everyday(coming.risen.sea)) > seedling_wave_limit
}

// More mud never makes a wave worse, and never lets a storm tear out more. So the leanest and the
// richest river speak for the rest.
fn wave_risk(danger: Danger, state: Game, index: StripIndex, at: PlotIndex) -> Risk {
  require state.ending() is none, danger is :torn_out | :rough_water
  spec lean = leanest_on_coast(state)
  spec rich = richest_on_coast(state)
  claim (result == :safe)
    == every river in lean..=rich { not wave_comes(danger, state, river, index, at) }

  claim (result == :certain)
    == every river in lean..=rich { wave_comes(danger, state, river, index, at) }

  // The advice on rough water works: a fence there or farther out calms it, if no storm takes it.
  spec has_lasting_fence = any near in at..plot_count {
    state.shore.strips[index].plots[near].fence_years > 0
      and coming_storm_wave(state, lean, index, near) <= 1200
  }

  claim if danger == :rough_water and has_lasting_fence { result == :safe }

  proof the_extreme_rivers_speak_for_all(danger, state, index, at)
  coming = ComingYear(state)
  if not is_wave_too_high(danger, coming, coming.leanest_on_coast, index, at) { return :safe }
  if is_wave_too_high(danger, coming, coming.richest_on_coast, index, at) { return :certain }
  :possible
}

// Flooding can peak between the two extremes, since a plot and the bank that ponds it rise by
// different steps. So every river is tried.
fn floodings(state: Game, index: StripIndex, at: PlotIndex) -> List<Percent> {
  require state.ending() is none
  claim result.size == 401
  claim every river in leanest_on_coast(state)..=richest_on_coast(state) {
    result[river - leanest_on_coast(state)] == coming_flooding(state, river, index, at)
  }

  coming = ComingYear(state)
  strips = mud.settled_strips(coming.risen, coming.leanest_on_coast, coming.richest_on_coast, index)
  strips.map(strip => strip.flooding(at, coming.risen.sea))
}

fn risk_among(percents: [Percent], is_harmful: fn(Percent) -> Bool) -> Risk {
  if not percents.any(is_harmful) { return :safe }
  if percents.all(is_harmful) { :certain } else { :possible }
}

// Goes by the orders given so far, and leaves out what a lesser storm may tear away.
fn risk_of(danger: Danger, state: Game, index: StripIndex, at: PlotIndex) -> Risk {
  require state.ending() is none
  claim result == sureness(danger, state, index, at)

  kind = state.shore.strips[index].plots[at].seedlings() else return :safe
  match danger {
    :torn_out | :rough_water => wave_risk(danger, state, index, at)
    :too_dry => risk_among(floodings(state, index, at), percent => percent < kind.driest)
    :too_wet => risk_among(floodings(state, index, at), percent => percent > kind.wettest)
  }
}

// Each danger that an order made surer. The strips share their mud, so it may be on any of them.
pub fn warnings(before: Game, after: Game) -> List<Warning> {
  require before.ending() is none, after.ending() is none
  claim every warning: Warning { result.has(warning) == is_due(warning, before, after) }

  var found = List<Warning>()
  for index in 0..strip_count {
    for at in 0..plot_count {
      for turn, danger in Danger.all {
        invariant every warning: Warning {
          found.has(warning)
            == ((warning.place.strip, warning.place.at, Int(warning.danger)) < (index, at, turn)
              and is_due(warning, before, after))
        }

        risk = risk_of(danger, after, index, at)
        if risk != :safe and Int(risk) > Int(risk_of(danger, before, index, at)) {
          found.push(Warning { place: Place { strip: index, at }, danger, risk })
        }
      }
    }
  }

  found
}
