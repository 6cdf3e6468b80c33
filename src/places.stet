// Where a plot is, and how plots are named to the player.
import ./shore { PlotIndex, StripIndex }

pub data Place { strip: StripIndex, at: PlotIndex }

// Writes plots the way that they're typed, as in "A7-9 A12 B3".
pub fn name_places(places: [Place]) -> Text {
  var runs = List<(Place, PlotIndex)>()
  for place in places.sorted_by(place => (place.strip, place.at)) {
    if edit runs.last() is some(run) and run.0.strip == place.strip and run.1 + 1 == place.at {
      run.1 = place.at
    } else {
      runs.push((place, place.at))
    }
  }

  runs
    .map(((first, last)) => {
      "{shore.strip_name(first.strip)}{first.at + 1}"
        + if last > first.at { "-{last + 1}" } else { "" }
    })
    .join(" ")
}
