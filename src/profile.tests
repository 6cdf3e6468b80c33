import ./model
import ./samples { flat_strip, grown }

test "a profile shows the ground, the trees, the works and the flooding" {
  var strip = flat_strip(-300)
  for at, ground in [600, 300, 390, 100, 0] { strip.plots[at].ground = ground }
  strip.homes = 18
  strip.plots[0].stand = grown(:cedar)
  strip.plots[1].stand = Stand { ..grown(:red), stress: 1 }
  strip.plots[2].stand = Stand { species: :red, age: 2 }
  strip.plots[3].stand = Stand { species: :apple }
  strip.plots[4].fence_years = 2
  strip.plots[19].has_creek = true

  expect draw(strip, 1, 0).join("\n") == """
    Strip B  ⌂⌂⌂⌂⌂⌂⌂⌂⌂⌂⌂⌂⌂⌂⌂⌂⌂⌂xx  18 homes
     1.2m |(C)
     0.8m |/|\\!R! r  .  .  .  .  .  .  .  .  .  .  .  .  .  .  .  .  .  high tide
     0.4m |▅▅▅/|\\ |  a ###
     0.0m |███▇▇▇███▃▃▃▁▁▁~~~~~~~~~~~~~~~~~~~~~~~~~~~~~~~~~~~~~~~~~~~~~ mean sea
    -0.4m |███████████████▃▃▃▃▃▃▃▃▃▃▃▃▃▃▃▃▃▃▃▃▃▃▃▃▃▃▃▃▃▃▃▃▃▃▃▃▃▃▃▃▃▃▃▃▃
     creek                                                          ===
      plot  1  2  3  4  5  6  7  8  9 10 11 12 13 14 15 16 17 18 19 20
     wet % 20 44*30 45 50 65 65 65 65 65 65 65 65 65 65 65 65 65 65 65
     suits  c ar  r  a  a
    """
}

test "any strip fits in 80 columns" (strip: Strip, sea: SeaLevel) {
  expect draw(strip, 0, sea).all(line => line.char_count() <= 80)
}

test meters {
  0    => "0.00"
  404  => "0.40"
  406  => "0.41"
  -4   => "0.00"
  -250 => "-0.25"
  2550 => "2.55"
}

test "any height is shown to the nearest centimeter, with a sign only if that's below zero" {
  for height in shore.bedrock..=5000 {
    shown = model.read_height(meters(height))
    expect (shown - height).abs() <= 5
    expect meters(height).starts_with("-") == (shown < 0)
  }
}

test "a higher sea moves the water, the tide marks, the flooding and what suits" {
  var strip = flat_strip(-600)
  for at, ground in [1000, 700, 400, 0] { strip.plots[at].ground = ground }
  expect draw(strip, 2, 450).join("\n") == """
    Strip C  ⌂⌂⌂⌂⌂⌂⌂⌂⌂⌂⌂⌂⌂⌂⌂⌂⌂⌂⌂⌂  20 homes
     1.2m | .  .  .  .  .  .  .  .  .  .  .  .  .  .  .  .  .  .  .  .  high tide
     0.8m |▅▅▅
     0.4m |███▇▇▇▁▁▁~~~~~~~~~~~~~~~~~~~~~~~~~~~~~~~~~~~~~~~~~~~~~~~~~~~ mean sea
     0.0m |█████████▁▁▁~~~~~~~~~~~~~~~~~~~~~~~~~~~~~~~~~~~~~~~~~~~~~~~~
    -0.4m |████████████~~~~~~~~~~~~~~~~~~~~~~~~~~~~~~~~~~~~~~~~~~~~~~~~
    -0.8m |████████████▅▅▅▅▅▅▅▅▅▅▅▅▅▅▅▅▅▅▅▅▅▅▅▅▅▅▅▅▅▅▅▅▅▅▅▅▅▅▅▅▅▅▅▅▅▅▅▅
      plot  1  2  3  4  5  6  7  8  9 10 11 12 13 14 15 16 17 18 19 20
     wet % 22 37 52 72 -- -- -- -- -- -- -- -- -- -- -- -- -- -- -- --
     suits  c  r  a
    """
}
