// The year's mud, in units of one millimeter on one plot. All three strips draw on one supply, and
// each plot gets a share in proportion to its pull.
import ./shore { Plot, PlotIndex, SeaLevel, Shore, Strip, plot_count, strip_count }
import ./waves

// The ebb competes with the plots, and carries its share out to sea.
const ebb_pull = 15_000
const bare_grip = 10
const fence_grip = 70

// Where a year's mud came from and where it went.
pub data Budget { river: Size, scoured: Size, settled: [Size; strip_count], to_sea: Int }

pub spec fn strip_volume(strip: Strip) -> Int { strip.plots.sum(plot => plot.ground) }

pub spec fn volume(coast: Shore) -> Int {
  strip_volume(coast.strips[0]) + strip_volume(coast.strips[1]) + strip_volume(coast.strips[2])
}

// A bare plot loses a millimeter for each 4 cm of the everyday wave that comes up its own path.
pub spec fn scoured_plot(strip: Strip, at: PlotIndex, sea: SeaLevel) -> Plot {
  plot = strip.plots[at]
  if plot.has_roots() or plot.fence_years > 0 { return plot }
  wave = waves.on_plot(strip, at, waves.everyday(sea))
  Plot { ..plot, ground: max(plot.ground - wave / 40, -2000) }
}

pub spec fn scoured_strip(strip: Strip, sea: SeaLevel) -> Strip {
  claim result.homes == strip.homes
  claim every at in 0..plot_count { result.plots[at] == scoured_plot(strip, at, sea) }

  var after = strip
  for at in 0..plot_count { after.plots[at] = scoured_plot(strip, at, sea) }
  after
}

pub spec fn lost_to_waves(strip: Strip, sea: SeaLevel) -> Int {
  strip_volume(strip) - strip_volume(scoured_strip(strip, sea))
}

// Everyday waves lift mud from plots that have neither roots nor a fence. Returns how much.
fn scour(edit strip: Strip, sea: SeaLevel) -> Size {
  claim strip == scoured_strip(old strip, sea)
  claim strip_volume(strip) == strip_volume(old strip) - result

  before = copy strip
  var lifted = 0
  for at in 0..plot_count {
    edit plot = strip.plots[at]
    if plot.has_roots() or plot.has_fence() { continue }
    depth = min(waves.on_plot(before, at, waves.everyday(sea)) / 40, plot.ground - shore.bedrock)
    plot.ground -= depth
    lifted += depth
  }

  lifted
}

// How well a plot's roots and fence hold mud.
fn grip(plot: Plot) -> Size {
  roots = if plot.stand is some(stand) { stand.species.grip * stand.vigor() / 100 } else { 0 }
  roots + if plot.has_fence() { fence_grip } else { 0 }
}

// A plot pulls harder the longer it's underwater, up to half the time, and the more grip it has.
// Each plot strains the water that goes on to those behind it, but a creek brings it in muddy.
fn pulls(strip: Strip, sea: SeaLevel) -> [Size; plot_count] {
  var pull: [Size; plot_count] = [0; plot_count], muddiness = 100
  for at, plot in reverse strip.plots {
    reach = if plot.has_creek { 100 } else { muddiness }
    pull[at] = min(strip.flooding(at, sea), 50) * (bare_grip + grip(plot)) * reach / 100
    muddiness -= muddiness * grip(plot) / 600
  }

  pull
}

// Gives each plot its share of the supply, and returns how much that was in all. The tide can't
// lift mud above its own height.
fn deposit(
  edit strip: Strip,
  pull: [Size; plot_count],
  supply: Size,
  all_pull: Size,
  sea: SeaLevel,
) -> Size {
  require all_pull > 0
  claim strip_volume(strip) == strip_volume(old strip) + result
  claim result * all_pull <= supply * pull.sum()

  var settled = 0
  for at in 0..plot_count {
    invariant settled * all_pull <= supply * pull[..at].sum()

    edit plot = strip.plots[at]
    room = max(sea + shore.tide_height - plot.ground, 0)
    depth = min(supply * pull[at] / all_pull, room)
    plot.ground += depth
    settled += depth
  }

  settled
}

// Shares in proportion to a part of the pull come to no more than the whole supply.
proof fn shares_fit(shared: Int, supply: Int, part: Int, whole: Int) {
  require supply >= 0, part <= whole, whole > 0, shared * whole <= supply * part

  claim shared <= supply
}

// Runs a year of tides, with this much mud from the river.
pub fn settle(edit coast: Shore, river: Size) -> Budget {
  claim result.river == river
  claim result.river + result.scoured == result.settled.sum() + result.to_sea
  claim volume(coast) == volume(old coast) + result.settled.sum() - result.scoured

  // Each strip is credited with just what settled on its own ground.
  claim every index in 0..strip_count {
    result.settled[index]
      == strip_volume(coast.strips[index])
        - strip_volume(scoured_strip((old coast).strips[index], old coast.sea))
  }

  claim result.scoured == (old coast).strips.sum(strip => lost_to_waves(strip, old coast.sea))

  // No more settles than there was to share.
  claim result.to_sea >= 0

  // The shore never gains more than the river brought.
  claim volume(coast) <= volume(old coast) + river

  sea = coast.sea
  var scoured = 0
  for edit strip in coast.strips { scoured += scour(edit strip, sea) }

  supply = river + scoured
  pull = coast.strips.map(strip => pulls(strip, sea))
  shore_pull: Size = pull.sum(strip_pull => strip_pull.sum())
  all_pull = ebb_pull + shore_pull

  var settled: [Size; strip_count] = [0; strip_count]
  for index in 0..strip_count {
    invariant settled[..index].sum() * all_pull
      <= supply * pull[..index].sum(strip_pull => strip_pull.sum())

    settled[index] = deposit(edit coast.strips[index], pull[index], supply, all_pull, sea)
  }

  proof shares_fit(settled.sum(), supply, shore_pull, all_pull)
  Budget { river, scoured, settled, to_sea: supply - settled.sum() }
}
