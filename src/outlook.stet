// The dangers that this year's seedlings will be judged by, once the sea and the mud have moved.
// It goes by all that the river can bring to this shore, and by no storm but the great one that the
// player knows of, so it gives away none of the weather.
import ./forest { seedling_wave_limit }
import ./game { Game, Storm, under_risen_sea, leanest_on_coast, richest_on_coast }
import ./mud
import ./places { Place }
import ./shore { PlotIndex, Shore, Stand, Strip, StripIndex, plot_count, strip_count }
import ./species { Percent }
import ./storms
import ./waves { Height, Swell }

pub type Danger = torn_out | rough_water | too_dry | too_wet

// Whether a danger comes with no river, with only some, or with every one. Each is surer than the
// last.
pub type Risk = safe | possible | certain

pub data Warning { place: Place, danger: Danger, risk: Risk }

spec fn coming_storm(state: Game) -> Swell? {
  if state.year() % 10 == 0 {
    storms.great_storm(state.year(), under_risen_sea(state).sea)
  } else {
    none
  }
}

spec fn coming_storm_wave(state: Game, river: Size, index: StripIndex, at: PlotIndex) -> Int {
  swell = coming_storm(state) else return 0
  waves.on_plot(mud.settled_strip(under_risen_sea(state), river, index), at, swell)
}

// The strip after the year's mud, and without whatever a great storm tears out.
spec fn coming_strip(state: Game, river: Size, index: StripIndex) -> Strip {
  settled = mud.settled_strip(under_risen_sea(state), river, index)
  swell = coming_storm(state) else return settled
  storms.battered(settled, swell)
}

spec fn coming_wave(state: Game, river: Size, index: StripIndex, at: PlotIndex) -> Int {
  waves.on_plot(coming_strip(state, river, index), at, waves.everyday(under_risen_sea(state).sea))
}

spec fn coming_flooding(state: Game, river: Size, index: StripIndex, at: PlotIndex) -> Int {
  risen = under_risen_sea(state)
  shore.time_underwater(mud.settled_strip(risen, river, index), at, risen.sea)
}

// Whether this year's seedlings stand on the plot and meet the danger there. The ranges are
// README.md's, and not those of the table of species.
spec fn meets(danger: Danger, stand: Stand?, storm_wave: Int, wave: Int, flooding: Int) -> Bool {
  some(planted) = stand else return false
  (driest, wettest) = match planted.species {
    :apple => (40, 60)
    :red => (24, 44)
    :cedar => (6, 28)
  }

  planted.age == 0 and match danger {
    :torn_out => storm_wave > 1200
    :rough_water => wave > 250
    :too_dry => flooding < driest
    :too_wet => flooding > wettest
  }
}

spec fn comes(danger: Danger, state: Game, river: Size, index: StripIndex, at: PlotIndex) -> Bool {
  meets(
    danger,
    state.shore.strips[index].plots[at].stand,
    coming_storm_wave(state, river, index, at),
    coming_wave(state, river, index, at),
    coming_flooding(state, river, index, at),
  )
}

spec fn sureness(danger: Danger, state: Game, index: StripIndex, at: PlotIndex) -> Risk {
  if every river in leanest_on_coast(state)..=richest_on_coast(state) {
    comes(danger, state, river, index, at)
  } {
    return :certain
  }

  if any river in leanest_on_coast(state)..=richest_on_coast(state) {
    comes(danger, state, river, index, at)
  } {
    :possible
  } else {
    :safe
  }
}

proof fn a_richer_river_is_calmer(
  state: Game,
  lean: Size,
  rich: Size,
  index: StripIndex,
  at: PlotIndex,
) {
  require state.ending() is none, lean <= rich

  claim coming_storm_wave(state, rich, index, at) <= coming_storm_wave(state, lean, index, at)
  claim coming_wave(state, rich, index, at) <= coming_wave(state, lean, index, at)

  shore = under_risen_sea(state)
  if coming_storm(state) is some(swell) {
    storms.shelter_outlasts_a_storm(
      mud.settled_strip(shore, lean, index),
      mud.settled_strip(shore, rich, index),
      swell,
    )
  }

  waves.shelter_never_worsens_a_wave(
    coming_strip(state, lean, index),
    coming_strip(state, rich, index),
    at,
    waves.everyday(shore.sea),
  )
}

fn known_storm(state: Game) -> Swell? {
  require state.ending() is none

  year = state.year()
  if storms.is_great_year(year) { storms.great_storm(year, game.sea_after(year)) } else { none }
}

// More mud never makes a wave worse, so the leanest and the richest river speak for the rest.
fn storm_risk(state: Game, index: StripIndex, at: PlotIndex) -> Risk {
  require state.ending() is none

  claim (result == :safe) == every river in leanest_on_coast(state)..=richest_on_coast(state) {
    coming_storm_wave(state, river, index, at) <= 1200
  }

  claim (result == :certain) == every river in leanest_on_coast(state)..=richest_on_coast(state) {
    coming_storm_wave(state, river, index, at) > 1200
  }

  prove every river in leanest_on_coast(state)..=richest_on_coast(state) {
    coming_storm_wave(state, richest_on_coast(state), index, at)
      <= coming_storm_wave(state, river, index, at)
      <= coming_storm_wave(state, leanest_on_coast(state), index, at)
  } by {
    a_richer_river_is_calmer(state, leanest_on_coast(state), river, index, at)
    a_richer_river_is_calmer(state, river, richest_on_coast(state), index, at)
  }

  swell = known_storm(state) else return :safe
  lean = state.after_tides(state.river(game.leanest_on_bay))
  rich = state.after_tides(state.river(game.richest_on_bay))
  if waves.on_plot(lean.strips[index], at, swell) <= storms.wrecking_wave { return :safe }
  if waves.on_plot(rich.strips[index], at, swell) > storms.wrecking_wave { return :certain }
  :possible
}

fn wave_at_years_end(state: Game, river: Size, index: StripIndex, at: PlotIndex) -> Height {
  require state.ending() is none
  claim result == coming_wave(state, river, index, at)

  var shore = state.after_tides(river)
  if known_storm(state) is some(swell) { _ = storms.strike(edit shore.strips[index], swell) }
  waves.on_plot(shore.strips[index], at, waves.everyday(shore.sea))
}

// Those two rivers speak for the rest here too, since with more mud a storm tears out no more.
fn wave_risk(state: Game, index: StripIndex, at: PlotIndex) -> Risk {
  require state.ending() is none

  claim (result == :safe) == every river in leanest_on_coast(state)..=richest_on_coast(state) {
    coming_wave(state, river, index, at) <= 250
  }

  claim (result == :certain) == every river in leanest_on_coast(state)..=richest_on_coast(state) {
    coming_wave(state, river, index, at) > 250
  }

  // The warning's advice works: a fence there or farther out lifts it, if no storm can take it.
  claim if any near in at..plot_count {
    state.shore.strips[index].plots[near].fence_years > 0
      and coming_storm_wave(state, leanest_on_coast(state), index, near) <= 1200
  } {
    result == :safe
  }

  prove every river in leanest_on_coast(state)..=richest_on_coast(state) {
    coming_wave(state, richest_on_coast(state), index, at)
      <= coming_wave(state, river, index, at)
      <= coming_wave(state, leanest_on_coast(state), index, at)
  } by {
    a_richer_river_is_calmer(state, leanest_on_coast(state), river, index, at)
    a_richer_river_is_calmer(state, river, richest_on_coast(state), index, at)
  }

  lean = state.river(game.leanest_on_bay)
  rich = state.river(game.richest_on_bay)
  if wave_at_years_end(state, lean, index, at) <= seedling_wave_limit { return :safe }
  if wave_at_years_end(state, rich, index, at) > seedling_wave_limit { return :certain }
  :possible
}

// Flooding can peak between the two extremes, since a plot and the bank that ponds it rise by
// different steps. So every river is tried.
fn floodings(state: Game, index: StripIndex, at: PlotIndex) -> List<Percent> {
  require state.ending() is none
  claim result.size == 401
  claim every step, percent in result {
    percent == coming_flooding(state, leanest_on_coast(state) + step, index, at)
  }

  claim every river in leanest_on_coast(state)..=richest_on_coast(state) {
    result[river - leanest_on_coast(state)] == coming_flooding(state, river, index, at)
  }

  shore = Shore { ..state.shore, sea: game.sea_after(state.year()) }
  lean = state.river(game.leanest_on_bay)
  rich = state.river(game.richest_on_bay)
  strips = mud.settled_strips(shore, lean, rich, index)
  strips.map(strip => strip.flooding(at, shore.sea))
}

fn risk_among(percents: [Percent], is_harmful: fn(Percent) -> Bool) -> Risk {
  if not percents.any(is_harmful) { return :safe }
  if percents.all(is_harmful) { :certain } else { :possible }
}

// Goes by the orders given so far, and leaves out what a lesser storm may tear away.
fn risk_of(danger: Danger, state: Game, index: StripIndex, at: PlotIndex) -> Risk {
  require state.ending() is none
  claim result == sureness(danger, state, index, at)

  kind = state.shore.strips[index].plots[at].seedlings() else return :safe
  match danger {
    :torn_out => storm_risk(state, index, at)
    :rough_water => wave_risk(state, index, at)
    :too_dry => risk_among(floodings(state, index, at), percent => percent < kind.driest)
    :too_wet => risk_among(floodings(state, index, at), percent => percent > kind.wettest)
  }
}

spec fn is_due(warning: Warning, before: Game, after: Game) -> Bool {
  was = sureness(warning.danger, before, warning.place.strip, warning.place.at)
  now = sureness(warning.danger, after, warning.place.strip, warning.place.at)
  warning.risk == now
    and (was, now) is (:safe, :possible) | (:safe, :certain) | (:possible, :certain)
}

// Each danger that an order made surer. The strips share their mud, so it may be on any of them.
pub fn warnings(before: Game, after: Game) -> List<Warning> {
  require before.ending() is none, after.ending() is none
  claim every warning: Warning { result.has(warning) == is_due(warning, before, after) }

  var found = List<Warning>()
  for index in 0..strip_count {
    for at in 0..plot_count {
      for turn, danger in Danger.all {
        invariant every warning: Warning {
          found.has(warning)
            == ((warning.place.strip, warning.place.at, Int(warning.danger)) < (index, at, turn)
              and is_due(warning, before, after))
        }

        risk = risk_of(danger, after, index, at)
        if risk != :safe and Int(risk) > Int(risk_of(danger, before, index, at)) {
          found.push(Warning { place: Place { strip: index, at }, danger, risk })
        }
      }
    }
  }

  found
}

// With no lesser storm, `Game.advance` claims all that this requires, so the seedlings meet just
// this wave.
pub proof fn the_year_brings_the_coming_wave(
  state: Game,
  end: Shore,
  budget: mud.Budget,
  storm: Storm?,
  index: StripIndex,
  at: PlotIndex,
) {
  require state.ending() is none, end.sea == game.sea_after(state.years_passed + 1)
  require game.mud_is_shared(state.shore, end, budget), storm?.swell == coming_storm(state)

  spec judged =
    game.after_storm(game.after_mud(state.shore.strips[index], end.strips[index]), storm)
  claim waves.on_plot(judged, at, waves.everyday(end.sea))
    == coming_wave(state, budget.river, index, at)
}

// Seedlings that are safe from each danger take root, and one that's certain does come, and kills
// them. Where the storm tore them out, a neighbor's seed may take their place.
spec fn bears_out_the_risks(
  state: Game,
  end: Shore,
  storm: Storm?,
  index: StripIndex,
  at: PlotIndex,
) -> Bool {
  settled = game.after_mud(state.shore.strips[index], end.strips[index])
  judged = game.after_storm(settled, storm)
  storm_wave = if storm is some(struck) { waves.on_plot(settled, at, struck.swell) } else { 0 }
  wave = waves.on_plot(judged, at, waves.everyday(end.sea))
  flooding = shore.time_underwater(judged, at, end.sea)
  left = end.strips[index].plots[at]
  is_safe = every danger: Danger { sureness(danger, state, index, at) == :safe }
  (not is_safe or left.has_roots()) and every danger: Danger {
    if sureness(danger, state, index, at) == :certain {
      meets(danger, settled.plots[at].stand, storm_wave, wave, flooding)
        and (judged.plots[at].stand is none or left.stand is none)
    }
  }
}

proof fn the_year_bears_out_the_risks(
  state: Game,
  end: Shore,
  budget: mud.Budget,
  storm: Storm?,
  index: StripIndex,
  at: PlotIndex,
) {
  require state.ending() is none, end.sea == game.sea_after(state.years_passed + 1)
  require game.mud_is_shared(state.shore, end, budget), storm?.swell == coming_storm(state)
  require leanest_on_coast(state) <= budget.river <= richest_on_coast(state)
  require game.forest_has_grown(state.shore.strips[index], end.strips[index], end.sea, storm)
  require state.shore.strips[index].plots[at].stand?.age == 0

  claim bears_out_the_risks(state, end, storm, index, at)

  settled = game.after_mud(state.shore.strips[index], end.strips[index])
  prove settled == mud.settled_strip(under_risen_sea(state), budget.river, index)
  shore.only_ground_and_creeks_set_flooding(settled, game.after_storm(settled, storm), end.sea)

  prove if sureness(:torn_out, state, index, at) == :safe {
    not comes(:torn_out, state, budget.river, index, at)
  }

  prove if sureness(:rough_water, state, index, at) == :safe {
    not comes(:rough_water, state, budget.river, index, at)
  }

  prove if sureness(:too_dry, state, index, at) == :safe {
    not comes(:too_dry, state, budget.river, index, at)
  }

  prove if sureness(:too_wet, state, index, at) == :safe {
    not comes(:too_wet, state, budget.river, index, at)
  }
}

// This holds of the year that `next` really runs, for any of this year's seedlings, unless a lesser
// storm comes.
pub fn the_risks_come_true(state: Game, index: StripIndex, at: PlotIndex) -> ProofOnly<Bool> {
  require state.ending() is none, state.shore.strips[index].plots[at].stand?.age == 0
  claim result

  var later = state
  report = later.advance()
  if report.storm is not none and report.year % 10 != 0 { return proof_only(true) }
  proof the_year_bears_out_the_risks(state, later.shore, report.budget, report.storm, index, at)
  proof_only(bears_out_the_risks(state, later.shore, report.storm, index, at))
}

// The seed, which decides the weather, makes no difference to what's warned of.
pub proof fn no_risk_tells_the_weather(
  a: Game,
  b: Game,
  danger: Danger,
  index: StripIndex,
  at: PlotIndex,
) {
  require a.ending() is none, a.shore == b.shore, a.years_passed == b.years_passed
  require a.coast == b.coast, a.dam == b.dam

  claim sureness(danger, a, index, at) == sureness(danger, b, index, at)
}
