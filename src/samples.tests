// Shores for the tests of every module.
import ./game { Game }
import ./model
import ./mud
import ./shore { Ground, Plot, Shore, Stand, Strip, plot_count, strip_count }
import ./species { Species }

pub fn flat_strip(ground: Ground) -> Strip { Strip { plots: [Plot { ground }; plot_count] } }

pub fn flat_shore(ground: Ground) -> Shore { Shore { strips: [flat_strip(ground); strip_count] } }

pub fn grown(species: Species) -> Stand { Stand { species, age: 10 } }

// A copy of a game's shore, settled under this year's sea, if the bay's river brings this much. The
// sea and the river are the model's, so this can judge how the game looks ahead.
pub fn shore_after_tides(state: Game, on_bay: Int) -> Shore {
  var shore = Shore { ..state.shore, sea: model.sea_in(state.years_passed + 1) }
  _ = mud.settle(edit shore, model.river(state.coast, on_bay) + (state.dam?.sluiced else 0))
  shore
}
