import ./model
import ./samples { flat_strip, grown }
import ./shore { Stand }
import ./species { Species }

const gale = Swell { height: 1000, water: 2000, is_surge: true }

test "each thing on the path takes its share" {
  expect across([Plot { ground: 0 }], gale) == 1000
  expect across([Plot { ground: 1500 }], gale) == 400
  expect across([Plot { ground: 0, stand: Stand { species: :red } }], gale) == 1000
  expect across([Plot { ground: 0, stand: grown(:red) }], gale) == 860
  expect across([Plot { ground: 0, stand: grown(:red) }; 2], gale) == 740
  expect across([Plot { ground: 0, stand: grown(:red), has_creek: true }], gale) == 874
}

test "a fence halves everyday waves, but a surge goes over it" {
  fence = Plot { ground: 0, fence_years: 1 }
  expect across([fence], everyday(0)) == 200
  expect across([fence], gale) == 950
  expect across([Plot { ..fence, ground: 700 }], gale) == 950
}

test "a fence shelters its own plot and those behind it" {
  var strip = flat_strip(-200)
  strip.plots[10].fence_years = 1
  expect on_plot(strip, 11, everyday(0)) == 400
  expect on_plot(strip, 10, everyday(0)) == 200
  expect on_plot(strip, 0, everyday(0)) == 200
}

test "more trees or a fence never make a wave worse" (
  strip: Strip,
  at: PlotIndex,
  kind: Species,
  swell: Swell,
) {
  var bare = strip, guarded = strip
  bare.plots[at].stand = none
  bare.plots[at].fence_years = 0
  guarded.plots[at].stand = grown(kind)
  expect across(guarded.plots, swell) <= across(bare.plots, swell)
  expect across(strip.plots, swell) <= across(bare.plots, swell)
}

test "waves agree with the model on every plot" (strip: Strip, swell: Swell, sea: SeaLevel) {
  expect across(strip.plots, swell) == model.wave(strip, -1, swell)
  for at in 0..shore.plot_count {
    expect on_plot(strip, at, swell) == model.wave(strip, at, swell)
    expect on_plot(strip, at, everyday(sea)) == model.everyday_wave(strip, at, sea)
  }
}

// Generated ground is often high enough to stop a wave outright, so this one is level.
test "each stand takes the model's share of a wave" {
  var strip = flat_strip(0)
  strip.plots[7].has_creek = each(false, true)
  for species in Species.all {
    for age in 0..10 {
      for stress in 0..=3 {
        strip.plots[7].stand = Stand { species, age: u16(age), stress }
        expect across(strip.plots, gale) == model.wave(strip, -1, gale)
      }
    }
  }
}
