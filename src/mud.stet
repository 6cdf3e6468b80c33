// The year's mud, in units of one millimeter on one plot. All three strips draw on one supply, and
// each plot gets a share in proportion to its pull.
import ./shore { Plot, PlotIndex, SeaLevel, Shore, Strip, StripIndex, plot_count, strip_count }
import ./waves

// The ebb competes with the plots, and carries its share out to sea.
const ebb_pull = 15_000
const bare_grip = 10
const fence_grip = 70

// A fence with no trees or seedlings has no grip where the tide covers the mud for less time.
pub const driest_lone_fence = 24

// Where a year's mud came from and where it went.
pub data Budget { river: Size, scoured: Size, settled: [Size; strip_count], to_sea: Int }

pub spec fn strip_volume(strip: Strip) -> Int { strip.plots.sum(plot => plot.ground) }

pub spec fn volume(shore: Shore) -> Int {
  strip_volume(shore.strips[0]) + strip_volume(shore.strips[1]) + strip_volume(shore.strips[2])
}

// A bare plot loses a millimeter for each 4 cm of the everyday wave that comes up its own path.
pub spec fn scoured_plot(strip: Strip, at: PlotIndex, sea: SeaLevel) -> Plot {
  plot = strip.plots[at]
  if plot.has_roots() or plot.fence_years > 0 { return plot }
  wave = waves.on_plot(strip, at, waves.everyday(sea))
  Plot { ..plot, ground: max(plot.ground - wave / 40, -2000) }
}

pub spec fn scoured_strip(strip: Strip, sea: SeaLevel) -> Strip {
  claim result.homes == strip.homes
  claim every at in 0..plot_count { result.plots[at] == scoured_plot(strip, at, sea) }

  var after = strip
  for at in 0..plot_count { after.plots[at] = scoured_plot(strip, at, sea) }
  after
}

pub spec fn lost_to_waves(strip: Strip, sea: SeaLevel) -> Int {
  claim result >= 0

  strip_volume(strip) - strip_volume(scoured_strip(strip, sea))
}

pub spec fn scoured_from(shore: Shore) -> Int {
  lost_to_waves(shore.strips[0], shore.sea)
    + lost_to_waves(shore.strips[1], shore.sea)
    + lost_to_waves(shore.strips[2], shore.sea)
}

// Everyday waves lift mud from plots that have neither roots nor a fence. Returns how much.
fn scour(edit strip: Strip, sea: SeaLevel) -> Size {
  claim strip == scoured_strip(old strip, sea)
  claim strip_volume(strip) == strip_volume(old strip) - result

  before = copy strip
  var lifted = 0
  for at in 0..plot_count {
    edit plot = strip.plots[at]
    if plot.has_roots() or plot.has_fence() { continue }
    depth = min(waves.on_plot(before, at, waves.everyday(sea)) / 40, plot.ground - shore.bedrock)
    plot.ground -= depth
    lifted += depth
  }

  lifted
}

// How well a plot's roots and fence hold mud.
fn grip(plot: Plot, sea: SeaLevel) -> Size {
  roots = if plot.stand is some(stand) { stand.species.grip * stand.vigor() / 100 } else { 0 }
  is_idle = plot.stand is none and shore.tidal_flooding(plot.ground, sea) < driest_lone_fence
  roots + if plot.has_fence() and not is_idle { fence_grip } else { 0 }
}

// A plot pulls harder the longer it's underwater, up to half the time, and the more grip it has.
// Each plot strains the water that goes on to those behind it, but a creek brings it in muddy.
fn pulls(strip: Strip, sea: SeaLevel) -> [Size; plot_count] {
  var pull: [Size; plot_count] = [0; plot_count], muddiness = 100
  for at, plot in reverse strip.plots {
    reach = if plot.has_creek { 100 } else { muddiness }
    pull[at] = min(strip.flooding(at, sea), 50) * (bare_grip + grip(plot, sea)) * reach / 100
    muddiness -= muddiness * grip(plot, sea) / 600
  }

  pull
}

// What the river brings and the waves lift is one supply.
spec fn supply_of(shore: Shore, river: Int) -> Int { river + scoured_from(shore) }

spec fn pull_of(shore: Shore, index: StripIndex) -> Int {
  pulls(scoured_strip(shore.strips[index], shore.sea), shore.sea).sum()
}

// All three strips and the ebb compete for it.
spec fn all_pull_of(shore: Shore) -> Int {
  claim result >= ebb_pull

  ebb_pull + pull_of(shore, 0) + pull_of(shore, 1) + pull_of(shore, 2)
}

spec fn built_up(ground: Int, share: Int, sea: SeaLevel) -> Int {
  min(ground + share, max(ground, sea + 1000))
}

// A plot's height after a year of tides.
pub spec fn new_ground(shore: Shore, river: Size, index: StripIndex, at: PlotIndex) -> Int {
  strip = scoured_strip(shore.strips[index], shore.sea)
  share = supply_of(shore, river) * pulls(strip, shore.sea)[at] / all_pull_of(shore)
  built_up(strip.plots[at].ground, share, shore.sea)
}

// The strip that a year of tides leaves.
pub spec fn settled_strip(shore: Shore, river: Size, index: StripIndex) -> Strip {
  claim result.homes == shore.strips[index].homes
  claim every at in 0..plot_count {
    result.plots[at]
      == Plot { ..shore.strips[index].plots[at], ground: new_ground(shore, river, index, at) }
  }

  var strip = shore.strips[index]
  for at in 0..plot_count { strip.plots[at].ground = new_ground(shore, river, index, at) }
  strip
}

pub spec fn is_tides_work(plot: Plot, ground: Int, sea: SeaLevel) -> Bool {
  is_held = plot.has_roots() or plot.fence_years > 0
  ground <= max(plot.ground, sea + 1000) and (not is_held or ground >= plot.ground)
}

pub spec fn differ_only_in_ground(a: Strip, b: Strip) -> Bool {
  a.homes == b.homes and every at in 0..plot_count {
    Plot { ..a.plots[at], ground: b.plots[at].ground } == b.plots[at]
  }
}

// Gives each plot its share of the supply, and returns how much that was in all. The tide can't
// lift mud above its own height.
fn deposit(
  edit strip: Strip,
  pull: [Size; plot_count],
  supply: Size,
  all_pull: Size,
  sea: SeaLevel,
) -> Size {
  require all_pull > 0
  claim strip_volume(strip) == strip_volume(old strip) + result
  claim result * all_pull <= supply * pull.sum()
  claim differ_only_in_ground(old strip, strip)
  claim every at in 0..plot_count {
    strip.plots[at].ground
      == built_up((old strip).plots[at].ground, supply * pull[at] / all_pull, sea)
  }

  var settled = 0
  for at in 0..plot_count {
    invariant settled * all_pull <= supply * pull[..at].sum()

    edit plot = strip.plots[at]
    room = max(sea + shore.tide_height - plot.ground, 0)
    depth = min(supply * pull[at] / all_pull, room)
    plot.ground += depth
    settled += depth
  }

  settled
}

// Shares in proportion to a part of the pull come to no more than the whole supply.
proof fn shares_fit(shared: Int, supply: Int, part: Int, whole: Int) {
  require supply >= 0, part <= whole, whole > 0, shared * whole <= supply * part

  claim shared <= supply
}

// What the waves have lifted, and how hard each plot pulls at it. Neither depends on the river.
data Stirred { scoured: Size, pull: [[Size; plot_count]; strip_count], all_pull: Size }

// The part of a year's tides that comes before any mud settles.
fn stir(edit shore: Shore) -> Stirred {
  claim shore.sea == old shore.sea
  claim every index in 0..strip_count {
    shore.strips[index] == scoured_strip((old shore).strips[index], shore.sea)
      and result.pull[index] == pulls(shore.strips[index], shore.sea)
  }

  claim result.scoured == scoured_from(old shore)
  claim result.all_pull == all_pull_of(old shore)
  claim result.all_pull == ebb_pull + result.pull.sum(strip_pull => strip_pull.sum())

  sea = shore.sea
  var scoured = 0
  for edit strip in shore.strips { scoured += scour(edit strip, sea) }

  var pull: [[Size; plot_count]; strip_count] = [[0; plot_count]; strip_count]
  for index in 0..strip_count { pull[index] = pulls(shore.strips[index], sea) }

  Stirred { scoured, pull, all_pull: ebb_pull + pull.sum(strip_pull => strip_pull.sum()) }
}

// Runs a year of tides, with this much mud from the river.
pub fn settle(edit shore: Shore, river: Size) -> Budget {
  claim result.river == river
  claim result.river + result.scoured == result.settled.sum() + result.to_sea
  claim volume(shore) == volume(old shore) + result.settled.sum() - result.scoured

  // Each strip is credited with just what settled on its own ground.
  claim every index in 0..strip_count {
    result.settled[index]
      == strip_volume(shore.strips[index])
        - strip_volume(scoured_strip((old shore).strips[index], old shore.sea))
  }

  claim result.scoured == scoured_from(old shore)

  // Each plot gets its share of the one supply, and nothing but the ground changes.
  claim every index in 0..strip_count {
    every at in 0..plot_count {
      shore.strips[index].plots[at].ground == new_ground(old shore, river, index, at)
    }
  }

  claim every index in 0..strip_count {
    differ_only_in_ground((old shore).strips[index], shore.strips[index])
  }

  claim shore.sea == old shore.sea

  // Mud never builds above high tide, and ground under roots or a fence is never worn down.
  claim every index in 0..strip_count {
    every at in 0..plot_count {
      is_tides_work(
        (old shore).strips[index].plots[at],
        shore.strips[index].plots[at].ground,
        shore.sea,
      )
    }
  }

  // No more settles than there was to share.
  claim result.to_sea >= 0

  // The shore never gains more than the river brought.
  claim volume(shore) <= volume(old shore) + river

  sea = shore.sea
  Stirred { scoured, pull, all_pull } = stir(edit shore)
  supply = river + scoured
  spec washed = shore
  spec shore_pull = all_pull - ebb_pull

  var settled: [Size; strip_count] = [0; strip_count]
  for index in 0..strip_count {
    invariant settled[..index].sum() * all_pull
      <= supply * pull[..index].sum(strip_pull => strip_pull.sum())
    invariant every later in index..strip_count { shore.strips[later] == washed.strips[later] }
    invariant every done in 0..index {
      every at in 0..plot_count {
        shore.strips[done].plots[at].ground == new_ground(old shore, river, done, at)
      }
    }

    settled[index] = deposit(edit shore.strips[index], pull[index], supply, all_pull, sea)
  }

  prove settled[..strip_count].sum() == settled.sum()
  prove pull[..strip_count].sum(strip_pull => strip_pull.sum()) == shore_pull
  proof shares_fit(settled.sum(), supply, shore_pull, all_pull)
  Budget { river, scoured, settled, to_sea: supply - settled.sum() }
}

// The strip that a year of tides would leave, for each river from `lean` to `rich`.
pub fn settled_strips(shore: Shore, lean: Size, rich: Size, index: StripIndex) -> List<Strip> {
  require lean <= rich
  claim result.size == rich - lean + 1
  claim every step, strip in result { strip == settled_strip(shore, lean + step, index) }

  var washed = shore
  Stirred { scoured, pull, all_pull } = stir(edit washed)
  var strips = List<Strip>()
  for river in lean..=rich {
    invariant strips.size == river - lean

    var strip = washed.strips[index]
    _ = deposit(edit strip, pull[index], river + scoured, all_pull, shore.sea)
    prove every at in 0..plot_count {
      strip.plots[at].ground == new_ground(shore, river, index, at)
    }

    strips.push(strip)
  }

  strips
}

// `settle` as a value, for the rules that compare two shores.
data Tides { shore: Shore, budget: Budget }

fn tides(take shore: Shore, river: Size) -> Tides {
  budget = settle(edit shore, river)
  Tides { shore, budget }
}

spec fn gain(before: Shore, year: Tides, index: StripIndex) -> Int {
  strip_volume(year.shore.strips[index]) - strip_volume(before.strips[index])
}

// What the two other strips gain, and what goes out to sea.
spec fn gain_elsewhere(before: Shore, year: Tides, index: StripIndex) -> Int {
  gain(before, year, (index + 1) % strip_count)
    + gain(before, year, (index + 2) % strip_count)
    + year.budget.to_sea
}

// When a strip traps more, for whatever reason, the others and the sea get less by just that much.
pub proof fn trapped_mud_is_lost_elsewhere(a: Shore, b: Shore, river: Size, index: StripIndex) {
  claim if tides(a, river) returns a_year and tides(b, river) returns b_year {
    gain(b, b_year, index) - gain(a, a_year, index)
      == gain_elsewhere(a, a_year, index) - gain_elsewhere(b, b_year, index)
  }
}

proof fn shares_shrink(pull: Int, supply: Int, whole: Int, less_supply: Int, more_whole: Int) {
  require pull >= 0, 0 <= less_supply <= supply, 0 < whole <= more_whole

  claim less_supply * pull / more_whole <= supply * pull / whole
}

// If one strip pulls harder, and gives up no more to the waves, no plot on another gains by it.
pub proof fn a_rival_never_adds_mud(
  a: Shore,
  b: Shore,
  river: Size,
  rival: StripIndex,
  index: StripIndex,
  at: PlotIndex,
) {
  require a.sea == b.sea, index != rival
  require every other in 0..strip_count { other == rival or a.strips[other] == b.strips[other] }
  require pull_of(b, rival) >= pull_of(a, rival)
  require lost_to_waves(b.strips[rival], b.sea) <= lost_to_waves(a.strips[rival], a.sea)

  claim new_ground(b, river, index, at) <= new_ground(a, river, index, at)

  pull = pulls(scoured_strip(a.strips[index], a.sea), a.sea)[at]
  shares_shrink(pull, supply_of(a, river), all_pull_of(a), supply_of(b, river), all_pull_of(b))
}
