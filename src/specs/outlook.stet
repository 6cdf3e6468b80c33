// What a warning means, and the proofs that it comes true. The program runs none of this, and its
// numbers are written out again so that a slip in the code can't change them too.
part of outlook

spec fn coming_storm(state: Game) -> Swell? {
  if state.year() % 10 == 0 {
    storms.great_storm(state.year(), under_risen_sea(state).sea)
  } else {
    none
  }
}

spec fn coming_storm_wave(state: Game, river: Size, index: StripIndex, at: PlotIndex) -> Int {
  swell = coming_storm(state) else return 0
  waves.on_plot(mud.settled_strip(under_risen_sea(state), river, index), at, swell)
}

// The strip after the year's mud, and without whatever a great storm tears out.
spec fn coming_strip(state: Game, river: Size, index: StripIndex) -> Strip {
  settled = mud.settled_strip(under_risen_sea(state), river, index)
  swell = coming_storm(state) else return settled
  storms.battered(settled, swell)
}

spec fn coming_wave(state: Game, river: Size, index: StripIndex, at: PlotIndex) -> Int {
  waves.on_plot(coming_strip(state, river, index), at, waves.everyday(under_risen_sea(state).sea))
}

// The great storm's wave on the plot is over 1.20 m, or for rough water, the everyday wave is over
// 0.25 m.
spec fn wave_comes(
  danger: Danger,
  state: Game,
  river: Size,
  index: StripIndex,
  at: PlotIndex,
) -> Bool {
  if danger == :torn_out {
    coming_storm_wave(state, river, index, at) > 1200
  } else {
    coming_wave(state, river, index, at) > 250
  }
}

spec fn coming_flooding(state: Game, river: Size, index: StripIndex, at: PlotIndex) -> Int {
  risen = under_risen_sea(state)
  shore.time_underwater(mud.settled_strip(risen, river, index), at, risen.sea)
}

// Whether this year's seedlings stand on the plot and meet the danger there. The ranges are
// README.md's, and not those of the table of species.
spec fn meets(danger: Danger, stand: Stand?, storm_wave: Int, wave: Int, flooding: Int) -> Bool {
  some(planted) = stand else return false
  (driest, wettest) = match planted.species {
    :apple => (40, 60)
    :red => (24, 44)
    :cedar => (6, 28)
  }

  planted.age == 0 and match danger {
    :torn_out => storm_wave > 1200
    :rough_water => wave > 250
    :too_dry => flooding < driest
    :too_wet => flooding > wettest
  }
}

spec fn comes(danger: Danger, state: Game, river: Size, index: StripIndex, at: PlotIndex) -> Bool {
  meets(
    danger,
    state.shore.strips[index].plots[at].stand,
    coming_storm_wave(state, river, index, at),
    coming_wave(state, river, index, at),
    coming_flooding(state, river, index, at),
  )
}

spec fn sureness(danger: Danger, state: Game, index: StripIndex, at: PlotIndex) -> Risk {
  if every river in leanest_on_coast(state)..=richest_on_coast(state) {
    comes(danger, state, river, index, at)
  } {
    return :certain
  }

  if any river in leanest_on_coast(state)..=richest_on_coast(state) {
    comes(danger, state, river, index, at)
  } {
    :possible
  } else {
    :safe
  }
}

spec fn is_due(warning: Warning, before: Game, after: Game) -> Bool {
  was = sureness(warning.danger, before, warning.place.strip, warning.place.at)
  now = sureness(warning.danger, after, warning.place.strip, warning.place.at)
  warning.risk == now
    and (was, now) is (:safe, :possible) | (:safe, :certain) | (:possible, :certain)
}

proof fn a_richer_river_is_calmer(
  state: Game,
  lean: Size,
  rich: Size,
  index: StripIndex,
  at: PlotIndex,
) {
  require state.ending() is none, lean <= rich

  claim coming_storm_wave(state, rich, index, at) <= coming_storm_wave(state, lean, index, at)
  claim coming_wave(state, rich, index, at) <= coming_wave(state, lean, index, at)

  shore = under_risen_sea(state)
  if coming_storm(state) is some(swell) {
    storms.shelter_outlasts_a_storm(
      mud.settled_strip(shore, lean, index),
      mud.settled_strip(shore, rich, index),
      swell,
    )
  }

  waves.shelter_never_worsens_a_wave(
    coming_strip(state, lean, index),
    coming_strip(state, rich, index),
    at,
    waves.everyday(shore.sea),
  )
}

proof fn the_extreme_rivers_speak_for_all(
  danger: Danger,
  state: Game,
  index: StripIndex,
  at: PlotIndex,
) {
  require state.ending() is none

  spec lean = leanest_on_coast(state)
  spec rich = richest_on_coast(state)
  claim every river in lean..=rich {
    if wave_comes(danger, state, river, index, at) {
      wave_comes(danger, state, lean, index, at)
    } else {
      not wave_comes(danger, state, rich, index, at)
    }
  } by {
    a_richer_river_is_calmer(state, lean, river, index, at)
    a_richer_river_is_calmer(state, river, rich, index, at)
  }
}

// With no lesser storm, `Game.advance` claims all that this requires, so the seedlings meet just
// this wave.
pub proof fn the_year_brings_the_coming_wave(
  state: Game,
  end: Shore,
  budget: mud.Budget,
  storm: Storm?,
  index: StripIndex,
  at: PlotIndex,
) {
  require state.ending() is none, end.sea == game.sea_after(state.years_passed + 1)
  require game.mud_is_shared(state.shore, end, budget), storm?.swell == coming_storm(state)

  spec judged =
    game.after_storm(game.after_mud(state.shore.strips[index], end.strips[index]), storm)
  claim waves.on_plot(judged, at, waves.everyday(end.sea))
    == coming_wave(state, budget.river, index, at)
}

// Seedlings that are safe from each danger take root, and one that's certain does come, and kills
// them. Where the storm tore them out, a neighbor's seed may take their place.
spec fn bears_out_the_risks(
  state: Game,
  end: Shore,
  storm: Storm?,
  index: StripIndex,
  at: PlotIndex,
) -> Bool {
  settled = game.after_mud(state.shore.strips[index], end.strips[index])
  judged = game.after_storm(settled, storm)
  storm_wave = if storm is some(struck) { waves.on_plot(settled, at, struck.swell) } else { 0 }
  wave = waves.on_plot(judged, at, waves.everyday(end.sea))
  flooding = shore.time_underwater(judged, at, end.sea)
  left = end.strips[index].plots[at]
  is_safe = every danger: Danger { sureness(danger, state, index, at) == :safe }
  (not is_safe or left.has_roots()) and every danger: Danger {
    if sureness(danger, state, index, at) == :certain {
      meets(danger, settled.plots[at].stand, storm_wave, wave, flooding)
        and (judged.plots[at].stand is none or left.stand is none)
    }
  }
}

proof fn the_year_bears_out_the_risks(
  state: Game,
  end: Shore,
  budget: mud.Budget,
  storm: Storm?,
  index: StripIndex,
  at: PlotIndex,
) {
  require state.ending() is none, end.sea == game.sea_after(state.years_passed + 1)
  require game.mud_is_shared(state.shore, end, budget), storm?.swell == coming_storm(state)
  require leanest_on_coast(state) <= budget.river <= richest_on_coast(state)
  require game.forest_has_grown(state.shore.strips[index], end.strips[index], end.sea, storm)
  require state.shore.strips[index].plots[at].stand?.age == 0

  claim bears_out_the_risks(state, end, storm, index, at)

  settled = game.after_mud(state.shore.strips[index], end.strips[index])
  prove settled == mud.settled_strip(under_risen_sea(state), budget.river, index)
  shore.only_ground_and_creeks_set_flooding(settled, game.after_storm(settled, storm), end.sea)

  prove if sureness(:torn_out, state, index, at) == :safe {
    not comes(:torn_out, state, budget.river, index, at)
  }

  prove if sureness(:rough_water, state, index, at) == :safe {
    not comes(:rough_water, state, budget.river, index, at)
  }

  prove if sureness(:too_dry, state, index, at) == :safe {
    not comes(:too_dry, state, budget.river, index, at)
  }

  prove if sureness(:too_wet, state, index, at) == :safe {
    not comes(:too_wet, state, budget.river, index, at)
  }
}

// This holds of the year that `next` really runs, for any of this year's seedlings, unless a lesser
// storm comes.
pub fn the_risks_come_true(state: Game, index: StripIndex, at: PlotIndex) -> ProofOnly<Bool> {
  require state.ending() is none, state.shore.strips[index].plots[at].stand?.age == 0
  claim result

  var later = state
  report = later.advance()
  if report.storm is not none and report.year % 10 != 0 { return proof_only(true) }
  proof the_year_bears_out_the_risks(state, later.shore, report.budget, report.storm, index, at)
  proof_only(bears_out_the_risks(state, later.shore, report.storm, index, at))
}

// The seed, which decides the weather, makes no difference to what's warned of.
pub proof fn no_risk_tells_the_weather(
  a: Game,
  b: Game,
  danger: Danger,
  index: StripIndex,
  at: PlotIndex,
) {
  require a.ending() is none, a.shore == b.shore, a.years_passed == b.years_passed
  require a.coast == b.coast, a.dam == b.dam

  claim sureness(danger, a, index, at) == sureness(danger, b, index, at)
}
