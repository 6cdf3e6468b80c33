// The shore from above, a line for each year, so that the forests can be seen to move.
import ./profile
import ./shore { PlotIndex, SeaLevel, Shore, Strip, plot_count }
import ./species { Species }

fn mark(strip: Strip, at: PlotIndex, sea: SeaLevel) -> Text {
  plot = strip.plots[at]
  if plot.stand is some(stand) {
    return if stand.stress > 0 { "!" } else { profile.stand_letter(stand) }
  }

  if plot.has_fence() { return "#" }
  if strip.flooding(at, sea) > Species.apple.wettest { "~" } else { "." }
}

fn row(label: Str, strips: [Text], homes: Str) -> Text {
  "{label.pad_start(4)}  {strips.map(strip => strip.pad_end(plot_count)).join("  ")}  {homes.pad_start(5)}"
}

// Takes the shore as it began, and as it was at the end of each year.
pub fn draw(years: [Shore]) -> List<Text> {
  var lines: List<Text> = [
    row(
      "year",
      List.filled_by(shore.strip_count, index => "strip {shore.strip_name(index)}"),
      "homes",
    ),
  ]
  for year, shore in years {
    strips = shore.strips.map(
      strip => List.filled_by(plot_count, at => mark(strip, at, shore.sea)).join("")
    )
    lines.push(row("{year}", strips, "{shore.homes()}"))
  }

  lines.push("      R grown   r young   ! ailing   # fence   . mud   ~ too wet for trees")
  lines
}
