// What the coming great storm would do to each ward.
part specs/forecast

import ./game { Game }
import ./lookahead { ComingYear }
import ./mud
import ./shore { SeaLevel, StripIndex }
import ./storms { Landfall }
import ./waves

// The coming great storm, on a sea this high.
pub fn trial_storm(state: Game, sea: SeaLevel) -> waves.Swell {
  spec year = state.years_passed + 1
  claim if year <= 10 { result == storms.great_storm(10, sea) }
  claim if 10 < year <= 20 { result == storms.great_storm(20, sea) }
  claim if 20 < year <= 30 { result == storms.great_storm(30, sea) }

  storms.great_storm(storms.next_great_year(state.year()), sea)
}

// What the forecast says of one ward. In the storm's own year it takes the worst that can come,
// which is the leanest river, since more mud never makes a wave higher.
pub fn trial_landfall(state: Game, index: StripIndex) -> Landfall {
  require state.ending() is none
  spec risen = game.under_risen_sea(state)
  spec lean = mud.settled_strip(risen, game.leanest_on_coast(state), index)
  claim if state.year() % 10 == 0 {
    result.wave == waves.across(lean.plots, storms.great_storm(state.year(), risen.sea))
  }

  claim storms.is_toll(result.homes_lost, result.wave, state.shore.strips[index].homes)

  var strip = state.shore.strips[index], sea = state.shore.sea
  if storms.is_great_year(state.year()) {
    coming = ComingYear(state)
    strip = coming.after_tides(coming.leanest_on_coast, index)
    sea = coming.risen.sea
  }

  storms.strike(edit strip, trial_storm(state, sea))
}
