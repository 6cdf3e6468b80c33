import ./samples { flat_strip, grown }

test seedling_fate {
  :apple, 39, 0   => :too_dry
  :apple, 40, 250 => :established
  :apple, 60, 250 => :established
  :apple, 60, 251 => :washed_out
  :apple, 61, 0   => :too_wet
  :red, 23, 0     => :too_dry
  :red, 24, 0     => :established
  :red, 44, 0     => :established
  :red, 45, 0     => :too_wet
  :cedar, 5, 0    => :too_dry
  :cedar, 6, 0    => :established
  :cedar, 28, 0   => :established
  :cedar, 29, 0   => :too_wet
}

fn fates_over(years: Int, edit strip: Strip) -> List<Fate> {
  var rng = random.new(1), fates = List<Fate>()
  for _ in 0..years {
    fates.append(grow(edit strip, 0, edit rng).map(event => event.fate))
  }

  fates
}

test "seedlings on an open flat need a fence" {
  var open = flat_strip(0)
  open.plots[3].stand = Stand { species: :apple }
  var fenced = copy open
  fenced.plots[4].fence_years = 1
  expect fates_over(1, edit open) == [:washed_out] and open.plots[3].stand is none
  expect fates_over(1, edit fenced) == [:established] and fenced.plots[3].has_roots()
}

test "a seedling behind a bank is judged by the pond, and not by the tide alone" {
  var ponded = flat_strip(300)
  ponded.plots[3].stand = Stand { species: :red }
  ponded.plots[9].ground = 400
  var drained = copy ponded
  for edit plot in drained.plots[3..] { plot.has_creek = true }
  expect fates_over(1, edit ponded) == [:too_wet]
  expect fates_over(1, edit drained) == [:established]
}

test "a stand out of its range ails for three years, and dies in the fourth" {
  var high = flat_strip(500), low = flat_strip(-500)
  high.plots[3].stand = grown(:apple)
  low.plots[3].stand = grown(:apple)
  expect fates_over(5, edit high) == [:drying, :drying, :drying, :dried_out]
  expect fates_over(5, edit low) == [:drowning, :drowning, :drowning, :drowned]
}

test "a stand that's back in its range recovers" {
  var strip = flat_strip(0)
  strip.plots[3].stand = Stand { ..grown(:apple), stress: 2 }
  _ = fates_over(2, edit strip)
  expect strip.plots[3].stand == Stand { species: :apple, age: 12 }
}

test "a grown stand seeds only the neighbor that suits it" {
  var strip = flat_strip(0)
  strip.plots[0].ground = 900
  strip.plots[1].ground = 400
  strip.plots[2].ground = 400
  strip.plots[1].stand = grown(:red)
  expect fates_over(40, edit strip) == [:self_sown]
  expect strip.plots[2].has_roots()
}

test "a fence shelters seedlings from farther out, and not from behind" {
  var strip = flat_strip(0)
  for at in [3, 9, 10] { strip.plots[at].stand = Stand { species: :apple } }
  strip.plots[9].fence_years = 1
  var rng = random.new(1)
  expect grow(edit strip, 0, edit rng) == [
    Event { at: 3, fate: :established },
    Event { at: 9, fate: :established },
    Event { at: 10, fate: :washed_out },
  ]
}

test "a grown stand seeds each side in about one year of five" {
  var parent = flat_strip(0), rng = random.new(1), sown = List<PlotIndex>()
  parent.plots[5].stand = grown(:apple)
  parent.plots[9].fence_years = 1
  for _ in 0..1000 {
    var strip = copy parent
    sown.append(grow(edit strip, 0, edit rng).map(event => event.at))
  }

  for side in [4, 6] { expect 170 <= sown.count(at => at == side) <= 230 }
}
