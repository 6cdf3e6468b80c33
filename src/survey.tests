import ./model
import ./players { each_year }
import ./species { Species }
import ./typing { answer }

test "a survey lists what's on each plot" {
  var state = Game.new(1)
  _ = state.order(:fence, 1, 7)
  _ = state.order(:plant(:red), 1, 6)
  _ = state.order(:creek, 1, 7)
  lines = of_strip(state, 1)
  expect lines.size == 21
  expect lines[5..10].join("\n") == """
    B5     0.30  48%* a      calm   0.77
    B6     0.44  28%  rc     calm   0.90   red 12y, 5 wood
    B7     0.19  40%  ar     calm   1.00   red seedlings
    B8     0.15  42%= ar     calm   1.07   apple 12y, 3 wood, fence 4y
    B9     0.09  45%= a      rough  1.17
    """
}

test "a survey shows ailing trees, a fence and a creek on one plot" {
  typed: [Str] = ["next", "fence B8", "creek B8", "plant red B7", "survey B"]
  expect answer(typed).lines()[6..10].join("\n") == """
    B6     0.50  25%  rc     calm   0.85   red 13y, 5 wood
    B7     0.19  43%* ar     calm   0.97   red seedlings
    B8     0.23  39%= r      calm   1.02   apple 12y, 2 wood, ailing 1/3, fence 4y
    B9     0.09  45%= a      rough  1.18
    """
}

fn coming_swell(state: Game) -> waves.Swell {
  (_, height, surge) = model.coming_storm(state.years_passed)
  waves.Swell { height, water: state.shore.sea + surge, is_surge: true }
}

// A survey's row as far as its last column, with single spaces.
fn model_row(state: Game, index: StripIndex, at: Int) -> Text {
  strip = state.shore.strips[index]
  sea = state.shore.sea
  var drained = copy strip
  drained.plots[at].has_creek = true
  flooding = model.flooding(strip, at, sea)
  pond = if flooding > model.flooding(drained, at, sea) { "*" } else { "" }
  creek = if strip.plots[at].has_creek { "=" } else { "" }
  columns: [Text] = [
    "{["A", "B", "C"][index]}{at + 1}",
    meters(strip.plots[at].ground),
    "{flooding}%{pond}{creek}",
    Species.all
      .filter(kind => model.suits(kind, flooding))
      .map(kind => "{kind.name[..1]}")
      .join(""),
    if model.everyday_wave(strip, at, sea) > 250 { "rough" } else { "calm" },
    meters(model.wave(strip, at, coming_swell(state)).round_up(10)),
  ]

  columns.filter(column => not column.is_empty()).join(" ")
}

test "each year's survey has the model's numbers for every plot" {
  each_year(u32(each(0..3)), state => {
    for index in 0..3 {
      for at, row in of_strip(state, index)[1..] {
        expect row.first_bytes(39).words().list().join(" ") == model_row(state, index, at)
      }
    }
  })
}

test "the survey shows a storm wave over 1.20 m just where one would tear things out" (seed: u32) {
  each_year(seed, state => {
    for index, strip in state.shore.strips {
      for at, row in of_strip(state, index)[1..] {
        shown = model.read_height(row[32..36])
        expect (shown > 1200) == (model.wave(strip, at, coming_swell(state)) > 1200)
      }
    }
  })
}

test describe {
  Plot { ground: 0, stand: shore.Stand { species: :apple, age: 4, stress: 1 } } => "apple 4y, 2 wood, ailing 1/3"
  Plot { ground: 0 } => ""
  Plot { ground: 0, stand: shore.Stand { species: :cedar, age: 9, stress: 2 }, fence_years: 1 } => "cedar 9y, 4 wood, ailing 2/3, fence 1y"
}
