import ./samples { flat_strip, grown }
import ./shore { Plot }

test "each job is refused where it makes no sense" {
  var strip = flat_strip(0)
  strip.plots[0] = Plot { ground: 0, stand: grown(:apple), fence_years: 4, has_creek: true }
  strip.plots[1].ground = 300
  strip.plots[18].ground = -500
  strip.plots[19].ground = -520
  expect refusal(:plant(:apple), strip, 0, 0) == :occupied
  expect refusal(:plant(:apple), strip, 1, 0) == :too_dry
  expect refusal(:plant(:red), strip, 2, 0) == :too_wet
  expect refusal(:fence, strip, 0, 0) == :fence_is_new
  expect refusal(:fence, strip, 18, 0) is none
  expect refusal(:fence, strip, 19, 0) == :too_deep
  expect refusal(:creek, strip, 0, 0) == :creek_is_open
  expect refusal(:cut, strip, 1, 0) == :no_trees
}

test "a creek runs out to the sea, and only new digging is paid for" {
  var strip = flat_strip(0)
  expect cost(:creek, strip, 0) == 7
  _ = carry_out(:creek, edit strip, 4)
  expect strip.plots.map(plot => plot.has_creek) == List.filled_by(20, at => at >= 4)
  expect cost(:creek, strip, 1) == 1 and cost(:creek, strip, 0) == 2
}

test timber {
  grown(:cedar)                        => 9
  Stand { ..grown(:cedar), stress: 2 } => 4
  Stand { species: :red, age: 3 }      => 2
  Stand { species: :red }              => 0
}

test "a fence's depth goes by the day's tide, and not by a pond" {
  var strip = flat_strip(-100)
  strip.plots[9].ground = 400
  expect refusal(:fence, strip, 3, 419) is none
  expect refusal(:fence, strip, 3, 420) == :too_deep
}
