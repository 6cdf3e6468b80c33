// The dangers that this year's seedlings will be judged by, once the sea and the mud have moved.
// It goes by all that the river can bring, so it gives away none of the weather.
import ./commands { Place }
import ./forest { seedling_wave_limit }
import ./game { Game }
import ./mud
import ./shore { PlotIndex, Shore, StripIndex, plot_count, strip_count }
import ./species { Percent }
import ./waves { Height }

pub type Danger = rough_water | too_dry | too_wet

// Whether a danger comes with no river, with only some, or with every one. Each is surer than the
// last.
pub type Risk = safe | possible | certain

pub data Warning { place: Place, danger: Danger, risk: Risk }

spec fn flooded(state: Game) -> Shore { Shore { ..state.coast, sea: game.sea_after(state.year()) } }

spec fn coming_wave(state: Game, river: Size, index: StripIndex, at: PlotIndex) -> Int {
  coast = flooded(state)
  waves.on_plot(mud.silted_strip(coast, river, index), at, waves.everyday(coast.sea))
}

proof fn a_richer_river_is_calmer(
  state: Game,
  lean: Size,
  rich: Size,
  index: StripIndex,
  at: PlotIndex,
) {
  require state.ending() is none, lean <= rich

  claim coming_wave(state, rich, index, at) <= coming_wave(state, lean, index, at)

  coast = flooded(state)
  waves.mud_never_worsens_a_wave(
    mud.silted_strip(coast, lean, index),
    mud.silted_strip(coast, rich, index),
    at,
    waves.everyday(coast.sea),
  )
}

fn wave_after_tides(state: Game, river: Size, index: StripIndex, at: PlotIndex) -> Height {
  require state.ending() is none
  claim result == coming_wave(state, river, index, at)

  var coast = Shore { ..state.coast, sea: game.sea_after(state.year()) }
  _ = mud.settle(edit coast, river)
  waves.on_plot(coast.strips[index], at, waves.everyday(coast.sea))
}

// More mud never makes a wave worse, so the leanest and the richest river speak for the rest.
fn wave_risk(state: Game, index: StripIndex, at: PlotIndex) -> Risk {
  require state.ending() is none

  claim (result == :safe)
    == every river in 1100..=1500 { coming_wave(state, river, index, at) <= 250 }
  claim (result == :certain)
    == every river in 1100..=1500 { coming_wave(state, river, index, at) > 250 }

  // The warning's advice works: a fence there or farther out always lifts it.
  claim if any plot in state.coast.strips[index].plots[at..] { plot.fence_years > 0 } {
    result == :safe
  }

  prove every river in 1100..=1500 {
    coming_wave(state, 1500, index, at)
      <= coming_wave(state, river, index, at)
      <= coming_wave(state, 1100, index, at)
  } by {
    a_richer_river_is_calmer(state, 1100, river, index, at)
    a_richer_river_is_calmer(state, river, 1500, index, at)
  }

  if wave_after_tides(state, game.leanest_river, index, at) <= seedling_wave_limit { return :safe }
  if wave_after_tides(state, game.richest_river, index, at) > seedling_wave_limit {
    return :certain
  }

  :possible
}

// Flooding can peak between the two extremes, since a plot and the bank that ponds it rise by
// different steps. So every river is tried.
fn floodings(state: Game, index: StripIndex, at: PlotIndex) -> List<Percent> {
  require state.ending() is none

  coast = Shore { ..state.coast, sea: game.sea_after(state.year()) }
  strips = mud.silted_strips(coast, game.leanest_river, game.richest_river, index)
  strips.map(strip => strip.flooding(at, coast.sea))
}

fn risk_among(percents: [Percent], is_harmful: fn(Percent) -> Bool) -> Risk {
  if not percents.any(is_harmful) { return :safe }
  if percents.all(is_harmful) { :certain } else { :possible }
}

// Goes by the orders given so far, and leaves out what a storm may tear away.
fn risk_of(danger: Danger, state: Game, index: StripIndex, at: PlotIndex) -> Risk {
  require state.ending() is none

  kind = state.coast.strips[index].plots[at].seedlings() else return :safe
  match danger {
    :rough_water => wave_risk(state, index, at)
    :too_dry => risk_among(floodings(state, index, at), percent => percent < kind.driest)
    :too_wet => risk_among(floodings(state, index, at), percent => percent > kind.wettest)
  }
}

// Each danger that an order made surer. The strips share their mud, so it may be on any of them.
pub fn warnings(before: Game, after: Game) -> List<Warning> {
  require before.ending() is none, after.ending() is none

  var found = List<Warning>()
  for index in 0..strip_count {
    for at in 0..plot_count {
      for danger in Danger.all {
        risk = risk_of(danger, after, index, at)
        if risk != :safe and Int(risk) > Int(risk_of(danger, before, index, at)) {
          found.push(Warning { place: Place { strip: index, at }, danger, risk })
        }
      }
    }
  }

  found
}

// `Game.advance` claims all that this requires, so with no storm the seedlings meet just this wave.
pub proof fn the_year_brings_the_coming_wave(
  state: Game,
  end: Shore,
  budget: mud.Budget,
  index: StripIndex,
  at: PlotIndex,
) {
  require state.ending() is none, end.sea == game.sea_after(state.years_passed + 1)
  require game.mud_is_shared(state.coast, end, budget)

  spec judged = game.after_mud(state.coast.strips[index], end.strips[index])
  claim waves.on_plot(judged, at, waves.everyday(end.sea))
    == coming_wave(state, budget.river, index, at)
}
