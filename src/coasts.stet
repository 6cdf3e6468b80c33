// The coasts that can be played, each as it differs from the bay.
import ./shore { Plot, PlotIndex, Shore, Strip, plot_count, strip_count }

// `extra_mud` is how much more comes down each year's river than the bay's.
pub table Coast | extra_mud: Int | keeps_old_trees: Bool {
  bay           | 0              | true
  delta         | 2400           | false
  ponds         | -700           | false
  dam           | 0              | true
}

// How much higher a plot starts than it does on the bay.
table lift(coast: Coast, at: PlotIndex) -> Int {
  :bay or :dam | _     => 0
  :delta       | _     => -300
  :ponds       | 0..=6 => -200
  :ponds       | 7     => 700
  :ponds       | _     => 0
}

// README.md's table of coasts, for one plot.
spec fn is_reshaped(coast: Coast, at: PlotIndex, on_bay: Plot, plot: Plot) -> Bool {
  is_cleared = plot == Plot { ..on_bay, ground: plot.ground, stand: none }
  rise = plot.ground - on_bay.ground
  match coast {
    :bay | :dam => plot == on_bay
    :delta => is_cleared and rise == -300
    :ponds => is_cleared and rise == if at + 1 <= 7 { -200 } else if at + 1 == 8 { 700 } else { 0 }
  }
}

fn Coast.reshape_strip(self, edit strip: Strip) {
  claim strip.homes == (old strip).homes
  claim every at in 0..plot_count {
    is_reshaped(self, at, (old strip).plots[at], strip.plots[at])
  }

  for at, edit plot in strip.plots {
    plot.ground += lift(self, at)
    if not @keeps_old_trees { plot.stand = none }
  }
}

// The shore that a game here starts with, from the one that its seed gives the bay.
pub fn Coast.reshape(self, bay: Shore) -> Shore {
  claim result.sea == bay.sea and result.homes() == bay.homes()
  claim every index in 0..strip_count {
    every at in 0..plot_count {
      is_reshaped(self, at, bay.strips[index].plots[at], result.strips[index].plots[at])
    }
  }

  var shore = bay
  for edit strip in shore.strips { @reshape_strip(edit strip) }
  shore
}
