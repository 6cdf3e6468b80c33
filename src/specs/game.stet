// The terms of the claims on a game, and proofs about it. The program runs none of this, and its
// numbers are written out again so that a slip in the code can't change them too.
part of game

// The least mud that can reach the shore this year. These numbers are README.md's, and not worked
// out from the table in coasts.stet.
pub spec fn leanest_on_coast(state: Game) -> Size {
  match state.coast {
    :bay => 1100
    :delta => 3500
    :ponds => 400
    :dam => 100 + (state.dam?.sluiced else 0)
  }
}

pub spec fn richest_on_coast(state: Game) -> Size { leanest_on_coast(state) + 400 }

// Today's ground under this year's sea.
pub spec fn under_risen_sea(state: Game) -> Shore {
  Shore { ..state.shore, sea: sea_after(state.year()) }
}

// A year's weather, from nothing but the seed: what the bay's river brings, and any storm. Only
// claims use this.
fn weather(seed: u32, year: Years) -> (BayRiver, Swell?) {
  var rng = random.stream(seed, year)
  on_bay = rng.between(1100, 1500)
  (on_bay, storms.storm_of(year, sea_after(year), edit rng))
}

// A strip as the year's storm finds it: what stood there when the year began, on the new ground.
pub spec fn after_mud(start: Strip, end: Strip) -> Strip {
  claim result.homes == start.homes
  claim every at in 0..plot_count {
    result.plots[at] == Plot { ..start.plots[at], ground: end.plots[at].ground }
  }

  var strip = start
  for at in 0..plot_count { strip.plots[at].ground = end.plots[at].ground }
  strip
}

// A strip as its seedlings are judged: without whatever the storm tore out.
pub spec fn after_storm(strip: Strip, storm: Storm?) -> Strip {
  some(struck) = storm else return strip
  storms.battered(strip, struck.swell)
}

// No more settles than there was. Each plot gets its share, and each strip is credited with its
// own.
pub spec fn mud_is_shared(start: Shore, end: Shore, budget: mud.Budget) -> Bool {
  risen = Shore { ..start, sea: end.sea }
  budget.scoured == mud.scoured_from(risen)
    and budget.to_sea >= 0
    and budget.settled.sum() + budget.to_sea == budget.river + budget.scoured
    and every index in 0..strip_count {
      washed = mud.scoured_strip(start.strips[index], end.sea)
      budget.settled[index] == mud.strip_volume(end.strips[index]) - mud.strip_volume(washed)
        and every at in 0..plot_count {
          end.strips[index].plots[at].ground == mud.new_ground(risen, budget.river, index, at)
        }
    }
}

// Seedlings are judged on the year's new ground and sea, before any creek silts up.
pub spec fn seedlings_keep_to_range(start: Strip, end: Strip, sea: SeaLevel) -> Bool {
  every at in 0..plot_count {
    forest.establishes_in_range(after_mud(start, end), end, at, sea)
  }
}

// Their waves come up the strip as the storm left it, before any fence rots.
pub spec fn forest_has_grown(start: Strip, end: Strip, sea: SeaLevel, storm: Storm?) -> Bool {
  judged = after_storm(after_mud(start, end), storm)
  every at in 0..plot_count { forest.may_grow_into(judged, at, sea, end.plots[at].stand) }
}

// A ward meets what's left of the storm after its own strip, and loses homes to nothing else.
pub spec fn ward_pays_for_its_wave(
  strip: Strip,
  homes_left: Int,
  index: StripIndex,
  storm: Storm?,
) -> Bool {
  some(struck) = storm else return homes_left == strip.homes
  landfall = struck.landfalls[index]
  landfall.wave == waves.across(strip.plots, struck.swell)
    and storms.is_toll(landfall.homes_lost, landfall.wave, strip.homes)
    and homes_left == strip.homes - landfall.homes_lost
}

// `advance` as a value, for claims about several years. It's none once the game has ended.
pub fn a_year_on(state: Game) -> Game? {
  if state.ending() is not none { return none }
  var later = state
  _ = later.advance()
  later
}

// The game after this many years with no orders, or as it ends if that comes first.
pub spec fn years_on(state: Game, years: Int) -> Game {
  if years <= 0 { return state }
  earlier = years_on(state, years - 1)
  a_year_on(earlier) else earlier
}

// So `next 3` is three of `next`, or `next 2` and then `next`.
pub proof fn years_add_up(state: Game, first: Int, then: Int) {
  require first >= 0, then >= 0

  claim years_on(years_on(state, first), then) == years_on(state, first + then)
}

pub proof fn an_ended_game_stays_as_it_is(state: Game, ended: Int, later: Int) {
  require 0 <= ended <= later, years_on(state, ended).ending() is not none

  claim years_on(state, later) == years_on(state, ended)

  if later > ended { an_ended_game_stays_as_it_is(state, ended, later - 1) }
}

// `order` as a value, for claims about several plots. A refused job leaves the game as it was.
pub fn after_order(state: Game, job: Job, index: StripIndex, at: PlotIndex) -> Game {
  var later = state
  _ = later.order(job, index, at) catch _ {}
  later
}

// `take_back` as a value. A refusal leaves the game as it was.
pub fn after_take_back(state: Game, start: Shore, index: StripIndex, at: PlotIndex) -> Game {
  var later = state
  later.take_back(start, index, at) catch _ {}
  later
}

// `open_sluice` as a value. A refusal leaves the game as it was.
pub fn after_sluice(state: Game) -> Game {
  var later = state
  _ = later.open_sluice() catch _ {}
  later
}

// Nothing is gained or lost by giving an order and taking it back.
pub proof fn a_job_taken_back_leaves_no_trace(
  state: Game,
  job: Job,
  index: StripIndex,
  at: PlotIndex,
) {
  require job is not :creek, state.ledger[index][at] is none

  claim if after_order(state, job, index, at) returns ordered {
    after_take_back(ordered, state.shore, index, at) == state
  }
}
