// Lays out the numbers that a player plans by: each plot's state, and the storm's forecast.
import ./forecast
import ./forest
import ./game { Game }
import ./news
import ./profile { meters, wave_meters }
import ./shore { Plot, StripIndex }
import ./storms
import ./waves
import ./works

fn describe(plot: Plot) -> Text {
  var parts = List<Text>()
  if plot.stand is some(stand) {
    name = stand.species.name
    parts.push(
      if stand.age == 0 {
        "{name} seedlings"
      } else {
        "{name} {stand.age}y, {works.timber(stand)} wood"
      }
    )
    if stand.stress > 0 { parts.push("ailing {stand.stress}/{shore.max_stress}") }
  }

  if plot.has_fence() { parts.push("fence {plot.fence_years}y") }
  parts.join(", ")
}

pub fn of_strip(state: Game, index: StripIndex) -> List<Text> {
  strip = state.shore.strips[index]
  sea = state.shore.sea
  var lines: List<Text> = ["plot ground  wet  suits  waves  storm  on it"]
  for at, plot in strip.plots {
    daily = waves.on_plot(strip, at, waves.everyday(sea))
    columns = [
      "{shore.strip_name(index)}{at + 1}".pad_end(4),
      meters(plot.ground).pad_start(7),
      "{strip.flooding(at, sea)}%".pad_start(5),
      if plot.has_creek { "= " } else if strip.is_ponded(at, sea) { "* " } else { "  " },
      profile.suited_letters(strip, at, sea).pad_end(7),
      (if daily > forest.seedling_wave_limit { "rough" } else { "calm" }).pad_end(7),
      wave_meters(waves.on_plot(strip, at, forecast.trial_storm(state, sea))).pad_end(7),
      describe(plot),
    ]

    lines.push(columns.join("").trim_end())
  }

  lines
}

pub fn of_storm(state: Game) -> List<Text> {
  require state.ending() is none

  swell = forecast.trial_storm(state, state.shore.sea)
  year = storms.next_great_year(state.year())
  (supposing, caveat) = if year == state.year() {
    ("came after the leanest river", "This allows for the year's sea and mud.")
  } else {
    ("met today's shore", "The sea will be higher by then.")
  }

  var lines: List<Text> = [
    "If year {year}'s great storm, with {wave_meters(swell.height)} m waves, {supposing}:",
  ]
  for index, strip in state.shore.strips {
    landfall = forecast.trial_landfall(state, index)
    harm = "{landfall.homes_lost} of {strip.homes.with_noun("home")} at risk"
    lines.push(news.ward_line(index, landfall.wave, harm))
  }

  lines.push("Homes stand waves up to {meters(storms.safe_wave)} m. {caveat}")
  lines
}
