import ./samples { flat_strip, grown }

test tidal_flooding {
  1500, 0  => 0
  600, 0   => 20
  600, 100 => 25
  -500, 0  => 75
  -1500, 0 => 100
}

test "a bank ponds the plots behind it, until a creek drains them" {
  var strip = flat_strip(200)
  strip.plots[5].ground = 400
  expect strip.flooding(4, 0) == 60 and strip.is_ponded(4, 0)
  expect strip.flooding(5, 0) == 30
  expect strip.flooding(6, 0) == 40 and not strip.is_ponded(6, 0)

  strip.plots[4].has_creek = true
  expect strip.flooding(4, 0) == 40
  expect strip.flooding(3, 0) == 60
}

test "the highest bank to seaward sets the pond, however far out it is" {
  var strip = flat_strip(200)
  strip.plots[0].ground = 900
  strip.plots[3].ground = 250
  strip.plots[19].ground = 329
  expect strip.flooding(2, 0) == 52 and strip.flooding(3, 0) == 44
}

test "ground that the tide doesn't cover isn't ponded" {
  var strip = flat_strip(1200)
  strip.plots[0].ground = 981
  strip.plots[1].ground = 980
  expect strip.flooding(0, 0) == 0 and strip.flooding(1, 0) == 23
}

test "vigor rises with age and falls with stress" {
  expect Stand { species: :apple }.vigor() == 0
  expect Stand { species: :apple, age: 2 }.vigor() == 50
  expect grown(:apple).vigor() == 100
  expect Stand { ..grown(:cedar), stress: 3 }.vigor() == 25
}

test "the old forest starts within its ranges" (seed: u32) {
  var rng = random.new(seed)
  for strip in Shore.new(edit rng).strips {
    for at, plot in strip.plots {
      if plot.stand is some(stand) { expect stand.species.tolerates(strip.flooding(at, 0)) }
    }
  }
}
