// Draws a strip from the side, with the village on the left and the sea on the right.
import ./shore { Plot, PlotIndex, SeaLevel, Stand, Strip, StripIndex }
import ./species { Species }
import ./waves { Height }

// Each row is a band of heights, and row 0 starts at the first year's mean sea.
const row_height = 400
const ground_eighths: [Str; 8] = ["▁", "▂", "▃", "▄", "▅", "▆", "▇", "█"]
const label_width = 7

pub fn meters(millimeters: Int) -> Text {
  centimeters = (millimeters + 5).floor_div(10)
  (F64(centimeters) / 100.0).to_fixed(2)
}

// A wave does its harm by any part of a centimeter, so its height is rounded up.
pub fn wave_meters(height: Height) -> Text { meters(height.round_up(10)) }

fn row_of(height: Int) -> Int { height.floor_div(row_height) }

// A capital letter for a grown stand, and a small one for a young stand.
pub fn stand_letter(stand: Stand) -> Text {
  if stand.is_grown() { stand.species.letter } else { stand.species.letter.lower_ascii() }
}

// What stands on a plot, from the ground up.
fn sprite(plot: Plot) -> List<Text> {
  fence = if plot.has_fence() { "#" } else { " " }
  some(stand) = plot.stand else return if plot.has_fence() { ["###"] } else { [] }
  letter = stand_letter(stand)
  if stand.age == 0 { return [" {letter}{fence}"] }

  crown = if stand.stress > 0 {
    "!{letter}!"
  } else if stand.is_grown() {
    "({letter})"
  } else {
    " {letter} "
  }

  roots = if not stand.is_grown() { " |{fence}" } else if plot.has_fence() { "/|#" } else { "/|\\" }
  [roots, crown]
}

fn cell(plot: Plot, row: Int, sea: SeaLevel) -> Text {
  surface = row_of(plot.ground)
  if row < surface { return "███" }
  if row == surface {
    return ground_eighths[plot.ground.floor_mod(row_height) * 8 / row_height].repeat(3)
  }

  if sprite(plot).get(row - surface - 1) is some(part) { return part }
  if row <= row_of(sea) {
    "~~~"
  } else if row == row_of(sea + shore.tide_height) {
    " . "
  } else {
    "   "
  }
}

fn tide_mark(row: Int, sea: SeaLevel) -> Str {
  if row == row_of(sea + shore.tide_height) {
    " high tide"
  } else if row == row_of(sea) {
    " mean sea"
  } else {
    ""
  }
}

// A line with three columns for each plot.
fn plot_row(label: Str, column: fn(PlotIndex) -> Text) -> Text {
  var line = "{label.pad_start(label_width - 1)} "
  for at in 0..shore.plot_count { line.add(column(at).pad_start(2).pad_end(3)) }
  line.trim_end()
}

// The letters of the species whose range includes a plot's flooding.
pub fn suited_letters(strip: Strip, at: PlotIndex, sea: SeaLevel) -> Text {
  flooding = strip.flooding(at, sea)
  Species.all
    .filter(kind => kind.tolerates(flooding))
    .map(kind => kind.letter.lower_ascii())
    .join("")
}

pub fn draw(strip: Strip, index: StripIndex, sea: SeaLevel) -> List<Text> {
  houses = "⌂".repeat(strip.homes) + "x".repeat(shore.homes_per_ward - strip.homes)
  var lines: List<Text> = [
    "Strip {shore.strip_name(index)}  {houses}  {strip.homes.with_noun("home")}",
  ]

  var top = row_of(sea + shore.tide_height), bottom = row_of(sea)
  for plot in strip.plots {
    top = max(top, row_of(plot.ground) + sprite(plot).size)
    bottom = min(bottom, row_of(plot.ground))
  }

  for row in reverse bottom..top + 1 {
    label = "{(F64(row * row_height) / 1000.0).to_fixed(1)}m".pad_start(label_width - 2)
    cells = strip.plots.map(plot => cell(plot, row, sea)).join("")
    lines.push("{label} |{cells}{tide_mark(row, sea)}".trim_end())
  }

  if strip.plots.any(plot => plot.has_creek) {
    lines.push(plot_row("creek", at => if strip.plots[at].has_creek { "===" } else { "" }))
  }

  lines.push(plot_row("plot", at => "{at + 1}"))
  lines.push(plot_row("wet %", at => flooding_label(strip, at, sea)))
  lines.push(plot_row("suits", at => suited_letters(strip, at, sea)))
  lines
}

// Two columns can't hold 100, so ground that never dries gets a mark of its own.
fn flooding_label(strip: Strip, at: PlotIndex, sea: SeaLevel) -> Text {
  flooding = strip.flooding(at, sea)
  if flooding == 100 { return "--" }
  "{flooding}".pad_start(2) + if strip.is_ponded(at, sea) { "*" } else { "" }
}
