// The coasts that can be played, each as it differs from the bay.
import ./shore { PlotIndex, Shore }

// `extra_mud` is how much more comes down each year's river than the bay's.
pub table Site | extra_mud: Int | keeps_old_trees: Bool {
  bay          | 0              | true
  delta        | 2400           | false
  ponds        | -700           | false
  dam          | 0              | true
}

// How much higher a plot starts than it does on the bay.
table lift(site: Site, at: PlotIndex) -> Int {
  :bay or :dam | _     => 0
  :delta       | _     => -300
  :ponds       | 0..=6 => -200
  :ponds       | 7     => 700
  :ponds       | _     => 0
}

// The shore that a game here starts with, from the one that its seed gives the bay.
pub fn Site.reshape(self, bay: Shore) -> Shore {
  var coast = bay
  for edit strip in coast.strips {
    for at, edit plot in strip.plots {
      plot.ground += lift(self, at)
      if not @keeps_old_trees { plot.stand = none }
    }
  }

  coast
}
