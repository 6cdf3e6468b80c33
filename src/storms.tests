import ./samples { flat_strip, grown }
import ./shore { Stand }

test homes_taken {
  400, 20  => 0
  401, 20  => 1
  460, 20  => 1
  461, 20  => 2
  3000, 20 => 20
  3000, 4  => 4
}

test "a storm wrecks fences and young trees, and floods a bare ward" {
  var strip = flat_strip(0)
  strip.plots[19].fence_years = 4
  strip.plots[18].stand = Stand { species: :apple, age: 2 }
  strip.plots[17].stand = Stand { species: :apple, age: 3 }
  landfall = strike(edit strip, Swell { height: 1500, water: 2000, is_surge: true })
  expect landfall == Landfall { wave: 1286, homes_lost: 15, wrecked: [18, 19] }
  expect strip.homes == 5 and strip.plots[17].has_roots() and not strip.plots[19].has_fence()
}

test "a wide forest shelters the ward, and the seedlings behind it" {
  var strip = flat_strip(0)
  strip.plots[0].stand = Stand { species: :apple }
  for edit plot in strip.plots[1..12] { plot.stand = grown(:red) }
  landfall = strike(edit strip, Swell { height: 1500, water: 2000, is_surge: true })
  expect landfall.homes_lost == 0 and landfall.wrecked.is_empty()
}

test "the first years are quiet, and every tenth has a great storm" (seed: u32) {
  var rng = random.new(seed)
  expect storm_of(each(1..=5), 0, edit rng) is none
  expect storm_of(10, 100, edit rng) == Swell { height: 1650, water: 1650, is_surge: true }
  expect storm_of(30, 500, edit rng) == Swell { height: 2550, water: 2350, is_surge: true }
}

test "three years in ten have a lesser storm, which is smaller than the next great one" {
  var rng = random.new(1), count = 0
  year = each(6, 19, 29)
  great = great_storm(next_great_year(year), 0)
  for _ in 0..1000 {
    swell = storm_of(year, 0, edit rng) else continue
    expect swell.height < great.height and swell.water < great.water
    count += 1
  }

  expect 260 <= count <= 340
}

test next_great_year {
  1  => 10
  10 => 10
  11 => 20
  30 => 30
}
