// Puts a year's events, the village's means and the game's end into words.
import ./dams { Passage }
import ./forest { Fate }
import ./game { Ending, Game, Storm, YearReport }
import ./mud
import ./places { Place, name_places }
import ./profile { meters, wave_meters }
import ./shore { strip_name }
import ./storms
import ./waves { Height }

fn dam_line(passage: Passage) -> Text {
  "Dam: {passage.came_down} came down, {passage.went_on} went on, and it now holds {passage.held}."
}

fn mud_line(budget: mud.Budget) -> Text {
  shares =
    List.filled_by(shore.strip_count, index => "{budget.settled[index]} on {strip_name(index)}")
  "Mud: {budget.river} river + {budget.scoured} scoured = {shares.join(" + ")} + {budget.to_sea} to sea"
}

pub fn ward_line(index: shore.StripIndex, wave: Height, harm: Str) -> Text {
  "  Ward {strip_name(index)}: {wave_meters(wave)} m waves, {harm}"
}

fn storm_lines(storm: Storm, year: Int) -> List<Text> {
  title = if storms.is_great_year(year) { "THE GREAT STORM" } else { "A STORM" }
  var lines: List<Text> = ["{title} comes in with {wave_meters(storm.swell.height)} m waves."]
  var wrecked = List<Place>()
  for strip, landfall in storm.landfalls {
    harm = if landfall.homes_lost == 0 {
      "no homes lost"
    } else {
      "{landfall.homes_lost.with_noun("home")} LOST"
    }

    lines.push(ward_line(strip, landfall.wave, harm))
    for at in landfall.wrecked { wrecked.push(Place { strip, at }) }
  }

  if not wrecked.is_empty() {
    lines.push("  Fences or young trees torn out: {name_places(wrecked)}")
  }

  lines
}

pub fn of_year(report: YearReport) -> List<Text> {
  var lines: List<Text> = ["== Year {report.year}: the sea rose {report.sea_rise} mm =="]
  if report.at_dam is some(passage) { lines.push(dam_line(passage)) }
  lines.push(mud_line(report.budget))
  if report.storm is some(storm) { lines.append(storm_lines(storm, report.year)) }
  for fate in Fate.all {
    var places = List<Place>()
    for strip, events in report.events {
      for event in events {
        if event.fate == fate { places.push(Place { strip, at: event.at }) }
      }
    }

    if not places.is_empty() { lines.push("{fate.headline}: {name_places(places)}") }
  }

  var silted_up = List<Place>()
  for strip, head in report.silted_up {
    if head is some(at) { silted_up.push(Place { strip, at }) }
  }

  if not silted_up.is_empty() { lines.push("Creeks silted up: {name_places(silted_up)}") }
  lines
}

pub fn status(state: Game) -> Text {
  wait = storms.next_great_year(state.year()) - state.year()
  due = if wait == 0 { "THIS YEAR" } else if wait == 1 { "next year" } else { "in {wait} years" }
  means = "labor {state.purse.labor} | wood {state.purse.wood} | homes {state.shore.homes()}"
  "[Year {state.year()} of {game.last_year} | {means} | great storm {due}]"
}

pub fn verdict(state: Game, ending: Ending) -> Text {
  homes = state.shore.homes()
  all_homes = shore.strip_count * shore.homes_per_ward
  match ending {
    :abandoned => "Only {homes} of {all_homes} homes stand. In year {state.years_passed} the village moves inland. You lose."
    :saved if homes == all_homes =>
      "The sea rose {meters(state.shore.sea)} m, and not one home was lost. You win, and perfectly."
    :saved => "The sea rose {meters(state.shore.sea)} m, and {homes} of {all_homes} homes still stand. You win."
  }
}
