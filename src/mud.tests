import random
import ./model
import ./samples { flat_shore, grown }
import ./session { Session, game_of }
import ./shore { Stand }
import ./typing { answer, story }

fn after_a_year(take shore: Shore) -> Shore {
  _ = settle(edit shore, 1300)
  shore
}

fn with_forest(take shore: Shore, strip: Int, from: Int, to: Int) -> Shore {
  for edit plot in shore.strips[strip].plots[from..to] { plot.stand = grown(:red) }
  shore
}

test "roots and fences gather more than bare mud" {
  var shore = with_forest(flat_shore(0), 0, 5, 6)
  shore.strips[1].plots[5].fence_years = 1
  later = after_a_year(shore)
  bare = later.strips[2].plots[5].ground
  expect later.strips[0].plots[5].ground > bare + 80
  expect later.strips[1].plots[5].ground > bare + 80
}

test "a forest on one strip takes mud from the others" {
  alone = with_forest(flat_shore(0), 0, 5, 6)
  rivaled = with_forest(alone, 2, 0, 20)
  expect after_a_year(rivaled).strips[0].plots[5].ground
    < after_a_year(alone).strips[0].plots[5].ground
}

test "a forest starves its own back, until a creek feeds it" {
  var shore = with_forest(flat_shore(0), 0, 0, 20)
  plots = after_a_year(shore).strips[0].plots
  expect plots[0].ground * 4 < plots[19].ground

  for edit plot in shore.strips[0].plots { plot.has_creek = true }
  fed = after_a_year(shore).strips[0].plots
  expect fed[0].ground == fed[19].ground and fed[0].ground > plots[0].ground
}

test "with no river, bare mud washes out to sea" {
  var shore = flat_shore(0)
  expect settle(edit shore, 0) == Budget { river: 0, scoured: 600, settled: [120; 3], to_sea: 240 }
}

test "no shore runs out of mud, or builds above the tide" (before: Shore, river: u16) {
  var shore = before
  _ = settle(edit shore, river)
  for index, strip in shore.strips {
    for at, plot in strip.plots {
      expect plot.ground <= max(before.strips[index].plots[at].ground, shore.sea + 1000)
    }
  }
}

test "a fence calms the scour behind it, and nowhere else" {
  var shore = flat_shore(0)
  shore.strips[1].plots[8].fence_years = 1
  later = after_a_year(shore)
  expect later.strips[0] == later.strips[2]
  expect later.strips[1].plots[9..] == later.strips[0].plots[9..]

  // Eight plots lose 5 mm and not 10, and the fenced one loses none.
  expect settle(edit shore, 0).scoured == 600 - 8 * 5 - 10
}

test "a plot's pull comes from its flooding, its grip and the mud that's left in the water" {
  var strip = flat_shore(0).strips[0]
  strip.plots[19].stand = grown(:red)
  strip.plots[18].fence_years = 1
  strip.plots[17].stand = grown(:apple)
  strip.plots[16].stand = grown(:cedar)
  strip.plots[15] = Plot { ground: 0, stand: Stand { species: :red, age: 3 }, fence_years: 2 }
  strip.plots[14].has_creek = true
  strip.plots[13].ground = -400
  strip.plots[12].ground = 400
  strip.plots[11].ground = 300
  strip.plots[10].ground = 1000
  expect pulls(strip, 0)[10..] == [
    0,
    45 * 10 * 57 / 100,
    30 * 10 * 57 / 100,
    50 * 10 * 57 / 100,
    50 * 10,
    50 * (10 + 35 + 70) * 69 / 100,
    50 * (10 + 40) * 73 / 100,
    50 * (10 + 50) * 79 / 100,
    50 * (10 + 70) * 89 / 100,
    50 * (10 + 70),
  ]
}

test "a lone fence traps mud and starves plots behind it just where the tide covers 24% or more" {
  sea = each(0, 10, 525)
  for below_high_tide in 0..=1000 {
    // A bank ponds the plot, which makes no difference.
    var bare = flat_shore(sea + 1000 - below_high_tide).strips[0]
    bare.plots[12].ground += 300
    var fenced = copy bare
    fenced.plots[8].fence_years = 1
    (without, with_fence) = (pulls(bare, sea), pulls(fenced, sea))
    if below_high_tide < 24 * 20 {
      expect with_fence == without
    } else {
      expect with_fence[8] > without[8] and with_fence[7] < without[7]
    }
  }
}

test "on dry ground, a fence keeps its grip among trees or seedlings" {
  dry = Plot { ground: 700, stand: each(Stand { species: :cedar }, grown(:cedar)) }
  expect grip(Plot { ..dry, fence_years: 1 }, 0) == grip(dry, 0) + 70
}

test "a fence with no grip still stops scour, and calms the waves behind it" {
  var strip = flat_shore(0).strips[0]
  strip.plots[8] = Plot { ground: 600, fence_years: 1 }
  expect grip(strip.plots[8], 0) == 0
  _ = scour(edit strip, 0)
  expect strip.plots[8].ground == 600
  expect waves.on_plot(strip, 7, waves.Swell { height: 1000, water: 2000, is_surge: true }) == 950
}

test "what a new forest traps, each other strip and the sea go without" (seed: u32) {
  var rng = random.new(seed)
  bare = Shore.new(edit rng)
  rival = each(0..strip_count)
  before = tides(bare, 1300)
  after = tides(with_forest(bare, rival, 8, 14), 1300)
  gains = List.filled_by(
    strip_count,
    index => model.volume(after.shore.strips[index]) - model.volume(before.shore.strips[index]),
  )
  for index, change in gains {
    expect if index == rival { change > 0 } else { change < 0 }
  }

  expect after.budget.to_sea < before.budget.to_sea
  expect gains.sum() == before.budget.to_sea - after.budget.to_sea
}

test "a fence on high ground traps mud only with trees, or while the risen sea covers enough" {
  typed: [Str] = ["fence B1 A1", "cut A2-3", "fence A2-3", "plant cedar A3", "next", "next"]
  expect story(typed, seed: 3).lines().filter(line => line.starts_with("Mud:")) == [
    "Mud: 1356 river + 396 scoured = 449 on A + 438 on B + 352 on C + 513 to sea",
    "Mud: 1472 river + 395 scoured = 484 on A + 420 on B + 391 on C + 572 to sea",
  ]
}

test "a creek can cost a pond mud, and the rules say so" {
  var ponded = Session.new(299), drained = Session.new(299)
  expect game_of(ponded).shore.strips[1].is_ponded(4, 0)
  _ = drained.respond("creek B5")
  _ = ponded.respond("next")
  _ = drained.respond("next")
  expect game_of(drained).shore.strips[1].plots[4].ground
    < game_of(ponded).shore.strips[1].plots[4].ground

  page = answer(["rules"]).replace("\n", " ")
  expect not page.contains("brings them mud")
  expect page.contains(
    "muddier water, but a drained plot is underwater for less time, and can gain less"
  )
}
