// Puts what an order did, and the warnings that follow it, into words.
import ./dams
import ./game { TakeBackRefusal }
import ./outlook { Danger, Risk, Warning }
import ./places { Place, name_places }
import ./storms
import ./works { Job }

pub const year_undone = "This year's orders are taken back."
pub const farewell = "You leave the shore to the tide."

// What came of ordering a job on several plots. Each reason for refusing has its plots.
pub data WorkReport {
  done: List<Place> = [],
  refused: Map<works.Refusal, List<Place>> = Map(),
  cost: Size = 0,
  wood_cut: Size = 0,
}

pub data TakeBackReport {
  done: List<Place> = [],
  refused: Map<TakeBackRefusal, List<Place>> = Map(),
}

fn refusal_line(plots: [Place], reason: Str) -> Text { "Not {name_places(plots)}: {reason}." }

pub fn of_work(job: Job, report: WorkReport) -> List<Text> {
  var lines = List<Text>()
  if not report.done.is_empty() {
    plots = name_places(report.done)
    price = report.cost.with_noun("day")
    lines.push(match job {
      :plant(kind) => "Planted {kind.name} on {plots}, for {price}."
      :fence => "Fenced {plots}, for {price}."
      :creek => "Opened a creek to {plots}, for {price}."
      :cut => "Cut {plots}, for {report.wood_cut.with_noun("load")} of wood."
    })
  }

  for refusal, plots in report.refused { lines.push(refusal_line(plots, refusal.reason)) }
  lines
}

pub fn of_take_back(report: TakeBackReport) -> List<Text> {
  var lines = List<Text>()
  if not report.done.is_empty() {
    lines.push("Took back this year's work on {name_places(report.done)}.")
  }

  for refusal, plots in report.refused { lines.push(refusal_line(plots, refusal.reason)) }
  lines
}

pub fn of_sluice(held: dams.Stored) -> Text {
  price = dams.sluice_cost.with_noun("day")
  "Opened the sluice for {dams.sluice_load} units, for {price}. The dam holds {held}."
}

pub fn of_warnings(warnings: [Warning], year: Int) -> List<Text> {
  remedy = if storms.is_great_year(year) {
    "a fence there or beyond outlasts the storm"
  } else {
    "you fence there or farther out"
  }

  var lines = List<Text>()
  for danger in Danger.all {
    for (risk, verb) in [(Risk.certain, "will"), (Risk.possible, "may")] {
      alike = warnings.filter(warning => warning.danger == danger and warning.risk == risk)
      if alike.is_empty() { continue }
      plots = name_places(alike.map(warning => warning.place))
      lines.push(match danger {
        :torn_out => "The great storm {verb} tear out {plots}."
        :rough_water => "Waves {verb} wash out {plots}, unless {remedy}."
        :too_dry => "Seedlings {verb} be too dry on {plots} by the year's end."
        :too_wet => "Seedlings {verb} be too wet on {plots} by the year's end."
      })
    }
  }

  lines
}
