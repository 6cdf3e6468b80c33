// The water that this year's seedlings will be judged in, once the sea and the mud have moved. It
// tries the least and the most that the river can bring, so it gives away none of the weather.
import ./forest { seedling_wave_limit }
import ./game { Game }
import ./mud
import ./shore { PlotIndex, Shore, StripIndex }
import ./waves { Height }

// Doubtful water is calm only if the river brings enough mud.
pub type Water = calm | doubtful | rough

fn wave_after_tides(state: Game, river: Size, index: StripIndex, at: PlotIndex) -> Height {
  var coast = Shore { ..state.coast, sea: game.sea_after(state.year()) }
  _ = mud.settle(edit coast, river)
  waves.on_plot(coast.strips[index], at, waves.everyday(coast.sea))
}

// Goes by the orders given so far, and leaves out what a storm may tear away.
pub fn water(state: Game, index: StripIndex, at: PlotIndex) -> Water {
  // The warning's advice works: a fence there or farther out always lifts it.
  claim if any plot in state.coast.strips[index].plots[at..] { plot.fence_years > 0 } {
    result == :calm
  }

  if wave_after_tides(state, game.leanest_river, index, at) <= seedling_wave_limit { return :calm }
  if wave_after_tides(state, game.richest_river, index, at) > seedling_wave_limit { return :rough }
  :doubtful
}
