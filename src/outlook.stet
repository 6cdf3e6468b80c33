// The water that this year's seedlings will be judged in, once the sea and the mud have moved. It
// tries the least and the most that the river can bring, so it gives away none of the weather.
import ./forest { seedling_wave_limit }
import ./game { Game }
import ./mud
import ./shore { PlotIndex, Shore, StripIndex }
import ./waves { Height }

// Doubtful water is calm only if the river brings enough mud.
pub type Water = calm | doubtful | rough

spec fn flooded(state: Game) -> Shore { Shore { ..state.coast, sea: game.sea_after(state.year()) } }

spec fn coming_wave(state: Game, river: Size, index: StripIndex, at: PlotIndex) -> Int {
  coast = flooded(state)
  waves.on_plot(mud.silted_strip(coast, river, index), at, waves.everyday(coast.sea))
}

proof fn a_richer_river_is_calmer(
  state: Game,
  lean: Size,
  rich: Size,
  index: StripIndex,
  at: PlotIndex,
) {
  require state.ending() is none, lean <= rich

  claim coming_wave(state, rich, index, at) <= coming_wave(state, lean, index, at)

  coast = flooded(state)
  waves.mud_never_worsens_a_wave(
    mud.silted_strip(coast, lean, index),
    mud.silted_strip(coast, rich, index),
    at,
    waves.everyday(coast.sea),
  )
}

fn wave_after_tides(state: Game, river: Size, index: StripIndex, at: PlotIndex) -> Height {
  require state.ending() is none
  claim result == coming_wave(state, river, index, at)

  var coast = Shore { ..state.coast, sea: game.sea_after(state.year()) }
  _ = mud.settle(edit coast, river)
  waves.on_plot(coast.strips[index], at, waves.everyday(coast.sea))
}

// Goes by the orders given so far, and leaves out what a storm may tear away.
pub fn water(state: Game, index: StripIndex, at: PlotIndex) -> Water {
  require state.ending() is none

  claim (result == :calm)
    == every river in 1100..=1500 { coming_wave(state, river, index, at) <= 250 }
  claim (result == :rough)
    == every river in 1100..=1500 { coming_wave(state, river, index, at) > 250 }

  // The warning's advice works: a fence there or farther out always lifts it.
  claim if any plot in state.coast.strips[index].plots[at..] { plot.fence_years > 0 } {
    result == :calm
  }

  prove every river in 1100..=1500 {
    coming_wave(state, 1500, index, at)
      <= coming_wave(state, river, index, at)
      <= coming_wave(state, 1100, index, at)
  } by {
    a_richer_river_is_calmer(state, 1100, river, index, at)
    a_richer_river_is_calmer(state, river, 1500, index, at)
  }

  if wave_after_tides(state, game.leanest_river, index, at) <= seedling_wave_limit { return :calm }
  if wave_after_tides(state, game.richest_river, index, at) > seedling_wave_limit { return :rough }
  :doubtful
}

// `Game.advance` claims all that this requires, so with no storm the seedlings meet just this wave.
pub proof fn the_year_brings_the_coming_wave(
  state: Game,
  end: Shore,
  budget: mud.Budget,
  index: StripIndex,
  at: PlotIndex,
) {
  require state.ending() is none, end.sea == game.sea_after(state.years_passed + 1)
  require game.mud_is_shared(state.coast, end, budget)

  spec judged = game.after_mud(state.coast.strips[index], end.strips[index])
  claim waves.on_plot(judged, at, waves.everyday(end.sea))
    == coming_wave(state, budget.river, index, at)
}
