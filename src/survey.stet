// The numbers that a player plans by: each plot's state, and how the next great storm would go.
import ./forest
import ./game { Game }
import ./mud
import ./news
import ./profile { meters, wave_meters }
import ./shore { Plot, SeaLevel, StripIndex }
import ./storms { Landfall }
import ./waves
import ./works

fn describe(plot: Plot) -> Text {
  var parts = List<Text>()
  if plot.stand is some(stand) {
    name = stand.species.name
    parts.push(
      if stand.age == 0 {
        "{name} seedlings"
      } else {
        "{name} {stand.age}y, {works.timber(stand)} wood"
      }
    )
    if stand.stress > 0 { parts.push("ailing {stand.stress}/{shore.max_stress}") }
  }

  if plot.has_fence() { parts.push("fence {plot.fence_years}y") }
  parts.join(", ")
}

// The coming great storm, on a sea this high.
fn trial_storm(state: Game, sea: SeaLevel) -> waves.Swell {
  spec year = state.years_passed + 1
  claim if year <= 10 { result == storms.great_storm(10, sea) }
  claim if 10 < year <= 20 { result == storms.great_storm(20, sea) }
  claim if 20 < year <= 30 { result == storms.great_storm(30, sea) }

  storms.great_storm(storms.next_great_year(state.year()), sea)
}

pub fn of_strip(state: Game, index: StripIndex) -> List<Text> {
  strip = state.shore.strips[index]
  sea = state.shore.sea
  var lines: List<Text> = ["plot ground  wet  suits  waves  storm  on it"]
  for at, plot in strip.plots {
    daily = waves.on_plot(strip, at, waves.everyday(sea))
    columns = [
      "{shore.strip_name(index)}{at + 1}".pad_end(4),
      meters(plot.ground).pad_start(7),
      "{strip.flooding(at, sea)}%".pad_start(5),
      if plot.has_creek { "= " } else if strip.is_ponded(at, sea) { "* " } else { "  " },
      profile.suited_letters(strip, at, sea).pad_end(7),
      (if daily > forest.seedling_wave_limit { "rough" } else { "calm" }).pad_end(7),
      wave_meters(waves.on_plot(strip, at, trial_storm(state, sea))).pad_end(7),
      describe(plot),
    ]

    lines.push(columns.join("").trim_end())
  }

  lines
}

// What the forecast says of one ward. In the storm's own year it takes the worst that can come,
// which is the leanest river, since more mud never makes a wave higher.
fn trial_landfall(state: Game, index: StripIndex) -> Landfall {
  require state.ending() is none
  spec risen = game.under_risen_sea(state)
  spec lean = mud.settled_strip(risen, game.leanest_on_coast(state), index)
  claim if state.year() % 10 == 0 {
    result.wave == waves.across(lean.plots, storms.great_storm(state.year(), risen.sea))
  }

  claim storms.is_toll(result.homes_lost, result.wave, state.shore.strips[index].homes)

  var shore = if storms.is_great_year(state.year()) {
    state.after_tides(state.river(game.leanest_on_bay))
  } else {
    copy state.shore
  }

  storms.strike(edit shore.strips[index], trial_storm(state, shore.sea))
}

// This holds of the year that `next` really runs, whatever its river brings.
pub fn no_great_storm_beats_its_forecast(state: Game, index: StripIndex) -> ProofOnly<Bool> {
  require state.ending() is none, state.year() % 10 == 0
  claim result

  at_risk = trial_landfall(state, index).homes_lost
  var later = state
  report = later.advance()
  spec lean = mud.settled_strip(game.under_risen_sea(state), game.leanest_on_coast(state), index)
  spec settled = mud.settled_strip(game.under_risen_sea(state), report.budget.river, index)
  prove game.after_mud(state.shore.strips[index], later.shore.strips[index]) == settled
  proof waves.sheltered_path_is_calmer(
    lean.plots,
    settled.plots,
    trial_storm(state, later.shore.sea),
  )
  proof_only(state.shore.strips[index].homes - later.shore.strips[index].homes <= at_risk)
}

pub fn forecast(state: Game) -> List<Text> {
  require state.ending() is none

  swell = trial_storm(state, state.shore.sea)
  year = storms.next_great_year(state.year())
  (supposing, caveat) = if year == state.year() {
    ("came after the leanest river", "This allows for the year's sea and mud.")
  } else {
    ("met today's shore", "The sea will be higher by then.")
  }

  var lines: List<Text> = [
    "If year {year}'s great storm, with {wave_meters(swell.height)} m waves, {supposing}:",
  ]
  for index, strip in state.shore.strips {
    landfall = trial_landfall(state, index)
    harm = "{landfall.homes_lost} of {strip.homes.with_noun("home")} at risk"
    lines.push(news.ward_line(index, landfall.wave, harm))
  }

  lines.push("Homes stand waves up to {meters(storms.safe_wave)} m. {caveat}")
  lines
}
