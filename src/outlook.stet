// The dangers that this year's seedlings will be judged by, once the sea and the mud have moved.
// It goes by all that the river can bring to this shore, and by no storm but the great one that the
// player knows of, so it gives away none of the weather.
part specs/outlook

import ./forest { seedling_wave_limit }
import ./game { Game, Storm, under_risen_sea, leanest_on_coast, richest_on_coast }
import ./mud
import ./places { Place }
import ./shore { PlotIndex, Shore, Stand, Strip, StripIndex, plot_count, strip_count }
import ./species { Percent }
import ./storms
import ./waves { Height, Swell }

pub type Danger = torn_out | rough_water | too_dry | too_wet

// Whether a danger comes with no river, with only some, or with every one. Each is surer than the
// last.
pub type Risk = safe | possible | certain

pub data Warning { place: Place, danger: Danger, risk: Risk }

fn known_storm(state: Game) -> Swell? {
  require state.ending() is none

  year = state.year()
  if storms.is_great_year(year) { storms.great_storm(year, game.sea_after(year)) } else { none }
}

// More mud never makes a wave worse, so the leanest and the richest river speak for the rest.
fn storm_risk(state: Game, index: StripIndex, at: PlotIndex) -> Risk {
  require state.ending() is none

  claim (result == :safe) == every river in leanest_on_coast(state)..=richest_on_coast(state) {
    coming_storm_wave(state, river, index, at) <= 1200
  }

  claim (result == :certain) == every river in leanest_on_coast(state)..=richest_on_coast(state) {
    coming_storm_wave(state, river, index, at) > 1200
  }

  prove every river in leanest_on_coast(state)..=richest_on_coast(state) {
    coming_storm_wave(state, richest_on_coast(state), index, at)
      <= coming_storm_wave(state, river, index, at)
      <= coming_storm_wave(state, leanest_on_coast(state), index, at)
  } by {
    a_richer_river_is_calmer(state, leanest_on_coast(state), river, index, at)
    a_richer_river_is_calmer(state, river, richest_on_coast(state), index, at)
  }

  swell = known_storm(state) else return :safe
  lean = state.after_tides(state.river(game.leanest_on_bay))
  rich = state.after_tides(state.river(game.richest_on_bay))
  if waves.on_plot(lean.strips[index], at, swell) <= storms.wrecking_wave { return :safe }
  if waves.on_plot(rich.strips[index], at, swell) > storms.wrecking_wave { return :certain }
  :possible
}

fn wave_at_years_end(state: Game, river: Size, index: StripIndex, at: PlotIndex) -> Height {
  require state.ending() is none
  claim result == coming_wave(state, river, index, at)

  var shore = state.after_tides(river)
  if known_storm(state) is some(swell) { _ = storms.strike(edit shore.strips[index], swell) }
  waves.on_plot(shore.strips[index], at, waves.everyday(shore.sea))
}

// Those two rivers speak for the rest here too, since with more mud a storm tears out no more.
fn wave_risk(state: Game, index: StripIndex, at: PlotIndex) -> Risk {
  require state.ending() is none

  claim (result == :safe) == every river in leanest_on_coast(state)..=richest_on_coast(state) {
    coming_wave(state, river, index, at) <= 250
  }

  claim (result == :certain) == every river in leanest_on_coast(state)..=richest_on_coast(state) {
    coming_wave(state, river, index, at) > 250
  }

  // The warning's advice works: a fence there or farther out lifts it, if no storm can take it.
  claim if any near in at..plot_count {
    state.shore.strips[index].plots[near].fence_years > 0
      and coming_storm_wave(state, leanest_on_coast(state), index, near) <= 1200
  } {
    result == :safe
  }

  prove every river in leanest_on_coast(state)..=richest_on_coast(state) {
    coming_wave(state, richest_on_coast(state), index, at)
      <= coming_wave(state, river, index, at)
      <= coming_wave(state, leanest_on_coast(state), index, at)
  } by {
    a_richer_river_is_calmer(state, leanest_on_coast(state), river, index, at)
    a_richer_river_is_calmer(state, river, richest_on_coast(state), index, at)
  }

  lean = state.river(game.leanest_on_bay)
  rich = state.river(game.richest_on_bay)
  if wave_at_years_end(state, lean, index, at) <= seedling_wave_limit { return :safe }
  if wave_at_years_end(state, rich, index, at) > seedling_wave_limit { return :certain }
  :possible
}

// Flooding can peak between the two extremes, since a plot and the bank that ponds it rise by
// different steps. So every river is tried.
fn floodings(state: Game, index: StripIndex, at: PlotIndex) -> List<Percent> {
  require state.ending() is none
  claim result.size == 401
  claim every step, percent in result {
    percent == coming_flooding(state, leanest_on_coast(state) + step, index, at)
  }

  claim every river in leanest_on_coast(state)..=richest_on_coast(state) {
    result[river - leanest_on_coast(state)] == coming_flooding(state, river, index, at)
  }

  shore = Shore { ..state.shore, sea: game.sea_after(state.year()) }
  lean = state.river(game.leanest_on_bay)
  rich = state.river(game.richest_on_bay)
  strips = mud.settled_strips(shore, lean, rich, index)
  strips.map(strip => strip.flooding(at, shore.sea))
}

fn risk_among(percents: [Percent], is_harmful: fn(Percent) -> Bool) -> Risk {
  if not percents.any(is_harmful) { return :safe }
  if percents.all(is_harmful) { :certain } else { :possible }
}

// Goes by the orders given so far, and leaves out what a lesser storm may tear away.
fn risk_of(danger: Danger, state: Game, index: StripIndex, at: PlotIndex) -> Risk {
  require state.ending() is none
  claim result == sureness(danger, state, index, at)

  kind = state.shore.strips[index].plots[at].seedlings() else return :safe
  match danger {
    :torn_out => storm_risk(state, index, at)
    :rough_water => wave_risk(state, index, at)
    :too_dry => risk_among(floodings(state, index, at), percent => percent < kind.driest)
    :too_wet => risk_among(floodings(state, index, at), percent => percent > kind.wettest)
  }
}

// Each danger that an order made surer. The strips share their mud, so it may be on any of them.
pub fn warnings(before: Game, after: Game) -> List<Warning> {
  require before.ending() is none, after.ending() is none
  claim every warning: Warning { result.has(warning) == is_due(warning, before, after) }

  var found = List<Warning>()
  for index in 0..strip_count {
    for at in 0..plot_count {
      for turn, danger in Danger.all {
        invariant every warning: Warning {
          found.has(warning)
            == ((warning.place.strip, warning.place.at, Int(warning.danger)) < (index, at, turn)
              and is_due(warning, before, after))
        }

        risk = risk_of(danger, after, index, at)
        if risk != :safe and Int(risk) > Int(risk_of(danger, before, index, at)) {
          found.push(Warning { place: Place { strip: index, at }, danger, risk })
        }
      }
    }
  }

  found
}
