// The shore's rules, worked out the slow way. Tests judge the game by these, so they must never
// call the game's own functions or read its constants.
import ./coasts { Coast }
import ./shore { Stand, Strip }
import ./species { Species }
import ./waves { Swell }

// The sea once it has risen in this year.
pub fn sea_in(year: Int) -> Int { year * (40 + year) / 4 }

pub fn flooding(strip: Strip, at: Int, sea: Int) -> Int {
  ground = strip.plots[at].ground
  tidal = max(sea + 1000 - ground, 0) / 20
  var pond = 0
  if tidal > 0 and not strip.plots[at].has_creek {
    while strip.plots[at..].any(bank => bank.ground >= ground + 10 * (pond + 1)) { pond += 1 }
  }

  min(tidal + pond, 100)
}

table range(kind: Species) -> (Int, Int) {
  :apple => (40, 60)
  :red   => (24, 44)
  :cedar => (6, 28)
}

pub fn suits(kind: Species, percent: Int) -> Bool { range(kind).0 <= percent <= range(kind).1 }

// The percent that a grown, healthy stand takes off a wave, and the years that it takes to grow.
table drag_and_years(kind: Species) -> (Int, Int) {
  :apple => (8, 4)
  :red   => (14, 6)
  :cedar => (11, 8)
}

pub fn vigor(stand: Stand) -> Int {
  (_, years) = drag_and_years(stand.species)
  min(100 * Int(stand.age) / years, 100) * (4 - stand.stress) / 4
}

// The wave on a plot. At -1, it's the wave at the ward.
pub fn wave(strip: Strip, at: Int, swell: Swell) -> Int {
  var height: Int = swell.height
  for index in reverse max(at, 0)..20 {
    plot = strip.plots[index]
    height = min(height, max(swell.water - plot.ground, 0) * 4 / 5)
    if plot.fence_years > 0 {
      height = if swell.is_surge { height - height / 20 } else { height / 2 }
    }

    if index > at and plot.stand is some(stand) {
      (drag, _) = drag_and_years(stand.species)
      lost = height * drag * vigor(stand) / 10_000
      height -= if plot.has_creek { lost * 9 / 10 } else { lost }
    }
  }

  height
}

pub fn everyday_wave(strip: Strip, at: Int, sea: Int) -> Int {
  wave(strip, at, Swell { height: 400, water: sea + 500, is_surge: false })
}

pub table great_storm(year: Int) -> Swell? {
  10   => Swell { height: 1650, water: 1675, is_surge: true }
  20   => Swell { height: 2100, water: 2000, is_surge: true }
  30   => Swell { height: 2550, water: 2375, is_surge: true }
  else => none
}

// The year of the coming great storm, its waves, and its surge above mean sea.
pub table coming_storm(years_passed: Int) -> (Int, Int, Int) {
  0..=9   => (10, 1650, 1550)
  10..=19 => (20, 2100, 1700)
  else    => (30, 2550, 1850)
}

// The strip without the fences and young trees that a storm tears out.
pub fn after_storm(strip: Strip, swell: Swell?) -> Strip {
  storm = swell else return strip

  var left = copy strip
  for at, edit plot in left.plots {
    if wave(strip, at, storm) <= 1200 { continue }
    plot.fence_years = 0
    if (plot.stand?.age else 0) < 3 { plot.stand = none }
  }

  left
}

// What stood on a strip when a year began, on the ground that the year left.
pub fn after_mud(start: Strip, end: Strip) -> Strip {
  var settled = copy start
  for at, edit plot in settled.plots { plot.ground = end.plots[at].ground }
  settled
}

// The strip on which the year's trees were judged, from how it began and ended.
pub fn as_judged(start: Strip, end: Strip, storm: Swell?) -> Strip {
  after_storm(after_mud(start, end), storm)
}

// These are in the order that they're warned of.
pub type Danger = torn_out | rough_water | too_dry | too_wet

// The dangers that the seedlings on a plot meet, once the year's mud has settled.
pub fn dangers(strip: Strip, at: Int, sea: Int, storm: Swell?) -> List<Danger> {
  kind = strip.plots[at].stand?.species else panic("no seedlings")
  percent = flooding(strip, at, sea)
  (driest, wettest) = range(kind)
  left = after_storm(strip, storm)
  Danger.all.filter(danger => match danger {
    :torn_out => left.plots[at].stand is none
    :rough_water => everyday_wave(left, at, sea) > 250
    :too_dry => percent < driest
    :too_wet => percent > wettest
  })
}

// The homes that a wave takes from a ward.
pub fn toll(height: Int, homes: Int) -> Int { ((height - 400 + 59) / 60).clamp(0, homes) }

// The millimeters that a player reads from a height such as "0.41".
pub fn read_height(shown: Str) -> Int {
  10 * (shown.replace(".", "").to_int() else panic("not a height"))
}

pub fn volume(strip: Strip) -> Int { strip.plots.sum(plot => plot.ground) }

// The mud that a year's waves lift from a strip.
pub fn scoured(strip: Strip, sea: Int) -> Int {
  var lifted = 0
  for at, plot in strip.plots {
    if plot.fence_years > 0 or (plot.stand?.age else 0) > 0 { continue }
    lifted += min(everyday_wave(strip, at, sea) / 40, plot.ground + 2000)
  }

  lifted
}

// The mud that reaches a coast in a year when the bay gets this much, and nothing is sluiced.
pub fn river(coast: Coast, on_bay: Int) -> Int {
  match coast {
    :bay => on_bay
    :delta => on_bay + 2400
    :ponds => on_bay - 700
    :dam => on_bay - 1000
  }
}
