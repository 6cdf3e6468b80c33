// The jobs that the village can do on a plot: what each costs, when it's refused and what it does.
import ./forest
import ./shore { Plot, PlotIndex, SeaLevel, Stand, Strip, plot_count }
import ./species { Species }

pub const planting_cost = 2
pub const fence_cost = 3
pub const creek_plots_per_day = 3
pub const deepest_fence = 75  // Stakes can't be driven where the tide covers the mud for longer.

pub type Job = plant(Species) | fence | creek | cut

pub table Refusal | reason: Str {
  occupied        | "something already grows there"
  too_wet         | "too wet for that species"
  too_dry         | "too dry for that species"
  too_deep        | "too deep to drive stakes"
  fence_is_new    | "the fence there is new"
  creek_is_open   | "the creek already reaches there"
  no_trees        | "nothing grows there"
  cannot_pay      | "not enough labor or wood"
}

pub fn refusal(job: Job, strip: Strip, at: PlotIndex, sea: SeaLevel) -> Refusal? {
  claim if job is :plant(kind) {
    (result is none)
      == (strip.plots[at].stand is none
        and forest.is_in_range(kind, shore.time_underwater(strip, at, sea)))
  }

  plot = strip.plots[at]
  match job {
    :plant(_) if plot.stand is not none => :occupied
    :plant(kind) if strip.flooding(at, sea) > kind.wettest => :too_wet
    :plant(kind) if strip.flooding(at, sea) < kind.driest => :too_dry
    :fence if shore.tidal_flooding(plot.ground, sea) > deepest_fence => :too_deep
    :fence if plot.fence_years == shore.fence_life => :fence_is_new
    :creek if plot.has_creek => :creek_is_open
    :cut if plot.stand is none => :no_trees
    :plant(_) | :fence | :creek | :cut => none
  }
}

// In days of labor. A creek is dug in from the sea, or from where it reaches already.
pub fn cost(job: Job, strip: Strip, at: PlotIndex) -> Size {
  match job {
    :plant(_) => planting_cost
    :fence => fence_cost
    :creek => strip.plots[at..].count(plot => not plot.has_creek).ceil_div(creek_plots_per_day)
    :cut => 0
  }
}

// The loads of wood that a stand yields, beyond what pays for cutting it.
pub fn timber(stand: Stand) -> Size { stand.species.wood * stand.vigor() / 100 }

// What a job at `at` makes of the plot at `index`. Only a creek reaches past its own plot.
pub spec fn worked(plot: Plot, index: Int, job: Job, at: PlotIndex) -> Plot {
  match job {
    :plant(species) if index == at => Plot { ..plot, stand: Stand { species, age: 0, stress: 0 } }
    :fence if index == at => Plot { ..plot, fence_years: 4 }
    :creek if index >= at => Plot { ..plot, has_creek: true }
    :cut if index == at => Plot { ..plot, stand: none }
    else => plot
  }
}

// Does a job that wasn't refused, and returns the wood that it yields.
pub fn carry_out(job: Job, edit strip: Strip, at: PlotIndex) -> Size {
  claim if job is not :cut { result == 0 }
  claim if job is :cut {
    (old strip).plots[at].stand is some(stand) and result == timber(stand)
  }

  claim every index in 0..plot_count {
    strip.plots[index] == worked((old strip).plots[index], index, job, at)
  }

  claim strip.homes == (old strip).homes
  claim every index in 0..plot_count {
    strip.plots[index].ground == (old strip).plots[index].ground
  }

  // No job gives a plot roots. Only a year's growth does.
  claim every index in 0..plot_count {
    if strip.plots[index].has_roots() { strip.plots[index].stand == (old strip).plots[index].stand }
  }

  match job {
    :plant(species) => strip.plots[at].stand = Stand { species }
    :fence => strip.plots[at].fence_years = shore.fence_life
    :creek => for index in at..plot_count { strip.plots[index].has_creek = true }
    :cut => return timber(strip.plots[at].stand.take() else panic("a cut needs trees"))
  }

  0
}
