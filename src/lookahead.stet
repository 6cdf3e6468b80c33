// What can be known of this year before it passes. The warnings and the forecast both go by this.
import ./game { Game }
import ./mud
import ./rivers { BayRiver }
import ./shore { Shore, Strip, StripIndex }
import ./storms
import ./waves { Swell }

// It has no seed, so it can't give away the year's river or a lesser storm.
pub data ComingYear {
  risen: Shore,            // Today's ground under this year's sea.
  leanest_on_coast: Size,  // The least mud that can reach this shore, with what's been sluiced.
  richest_on_coast: Size,
  great_storm: Swell?,
}

// The mud that reaches this shore this year, if the bay's river brings this much.
fn river_on_coast(state: Game, on_bay: BayRiver) -> Size {
  claim result == game.leanest_on_coast(state) + on_bay - 1100

  came_down = rivers.came_down(state.coast, on_bay)
  if state.dam is some(dam) { dam.outflow(came_down) } else { came_down }
}

pub fn ComingYear.new(state: Game) -> ComingYear {
  require state.ending() is none
  claim result.risen == game.under_risen_sea(state)
  claim result.leanest_on_coast == game.leanest_on_coast(state)
  claim result.richest_on_coast == game.richest_on_coast(state)

  year = state.year()
  sea = game.sea_after(year)
  ComingYear {
    risen: Shore { ..state.shore, sea },
    leanest_on_coast: river_on_coast(state, rivers.leanest_on_bay),
    richest_on_coast: river_on_coast(state, rivers.richest_on_bay),
    great_storm: if storms.is_great_year(year) { storms.great_storm(year, sea) } else { none },
  }
}

// The strip that this year's sea and this much of the river's mud would leave.
pub fn ComingYear.after_tides(self, river: Size, index: StripIndex) -> Strip {
  claim result == mud.settled_strip(@risen, river, index)

  var shore = @risen
  _ = mud.settle(edit shore, river)
  shore.strips[index]
}
