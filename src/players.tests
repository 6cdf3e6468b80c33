// Simple ways to play a whole game, to test that the choices in it matter.
import random
import ./coasts { Coast }
import ./forest
import ./game { Game }
import ./model
import ./shore { PlotIndex, StripIndex, plot_count, strip_count }
import ./species { Species }
import ./waves
import ./works { Job }

pub type Cutting = no_trees | ailing_trees | grown_trees

pub data Style {
  plants: Bool = true,
  cedar: Bool = true,
  fences: Bool = true,
  creeks: Bool = true,
  sluices: Bool = true,
  cutting: Cutting = :ailing_trees,
  last_cut: Int = 7,  // Ailing trees are spared after this year of each ten.
}

fn attempt(edit state: Game, job: Job, index: StripIndex, at: PlotIndex) {
  _ = state.order(job, index, at) catch _ {}  // These players just ask, and go without if refused.
}

fn is_calm(state: Game, index: StripIndex, at: PlotIndex) -> Bool {
  waves.on_plot(state.shore.strips[index], at, waves.everyday(state.shore.sea))
    <= forest.seedling_wave_limit
}

fn cut(edit state: Game, style: Style, index: StripIndex, at: PlotIndex) {
  some(stand) = state.shore.strips[index].plots[at].stand else return
  is_wanted = match style.cutting {
    :no_trees => false
    // Not just before a great storm.
    :ailing_trees => stand.stress > 0 and 0 < state.year() % 10 <= style.last_cut
    :grown_trees => stand.is_grown()
  }

  if is_wanted { attempt(edit state, :cut, index, at) }
}

fn drain(edit state: Game, index: StripIndex, at: PlotIndex) {
  strip = state.shore.strips[index]
  sea = state.shore.sea
  if strip.flooding(at, sea) > shore.tidal_flooding(strip.plots[at].ground, sea) + 15 {
    attempt(edit state, :creek, index, at)
  }
}

fn plant(edit state: Game, style: Style, index: StripIndex, at: PlotIndex) {
  if state.shore.strips[index].plots[at].stand is not none { return }
  flooding = state.shore.strips[index].flooding(at, state.shore.sea)
  kind = [Species.red, :cedar, :apple].first_where(
    kind => (style.cedar or kind != :cedar) and kind.driest + 3 <= flooding < kind.wettest
  ) else return
  if style.fences and not is_calm(state, index, at) { attempt(edit state, :fence, index, at) }
  if is_calm(state, index, at) { attempt(edit state, :plant(kind), index, at) }
}

fn raise_flat(edit state: Game, index: StripIndex, at: PlotIndex) {
  strip = state.shore.strips[index]
  is_bare = strip.plots[at].stand is none and not strip.plots[at].has_fence()
  if is_bare and strip.flooding(at, state.shore.sea) > 57 { attempt(edit state, :fence, index, at) }
}

// From the village outward.
fn each_plot(visit: fn(StripIndex, PlotIndex)) {
  for at in 0..plot_count {
    for index in 0..strip_count { visit(index, at) }
  }
}

pub fn give_orders(edit state: Game, style: Style) {
  if style.sluices {
    _ = state.open_sluice() catch _ {}
  }

  each_plot((index, at) => cut(edit state, style, index, at))
  if style.creeks { each_plot((index, at) => drain(edit state, index, at)) }
  if style.plants {
    each_plot((index, at) => plant(edit state, style, index, at))
  }

  if style.fences { each_plot((index, at) => raise_flat(edit state, index, at)) }
}

fn play_to_the_end(seed: u32, coast: Coast, order_a_year: fn(edit Game)) -> Game {
  var state = Game.new(seed, coast)
  while state.ending() is none {
    order_a_year(edit state)
    _ = state.advance()
  }

  state
}

pub fn play(seed: u32, style: Style, coast: Coast = :bay) -> Game {
  play_to_the_end(seed, coast, (edit state) => give_orders(edit state, style))
}

// Looks at a well-played game on each coast in each of its years, after the orders are given.
pub fn each_year(seed: u32, check: fn(Game)) {
  var state = Game.new(seed, each(Coast.all))
  while state.ending() is none {
    give_orders(edit state, Style {})
    check(state)
    _ = state.advance()
  }
}

pub fn do_nothing(seed: u32, coast: Coast) -> Game {
  play_to_the_end(seed, coast, _ => {})
}

// Fences one row of all three strips each year, from row `outermost` in to row 1, and then again.
pub fn fence_in_rotation(seed: u32, coast: Coast, outermost: Int) -> Game {
  play_to_the_end(seed, coast, (edit state) => {
    at = outermost - 1 - state.years_passed % outermost
    for index in 0..strip_count { _ = state.order(:fence, index, at) }
  })
}

// Fences one row each year. The rows lie in one band, and take their turns in any order.
pub fn fence_one_band(seed: u32, coast: Coast, innermost: PlotIndex, edit rng: random.Rng) -> Game {
  var rows = List.filled_by(1 + rng.below(8), row => innermost + row)
  rng.shuffle(edit rows)
  play_to_the_end(seed, coast, (edit state) => {
    at = rows[state.years_passed % rows.size]
    for index in 0..strip_count { attempt(edit state, :fence, index, at) }

    // Any labor that's left goes on one more fence in the band.
    attempt(edit state, :fence, rng.below(strip_count), rows[rng.below(rows.size)])
  })
}

// Orders each species on every plot each year, and never looks at the shore.
pub fn plant_blindly(seed: u32, coast: Coast) -> Game {
  play_to_the_end(seed, coast, (edit state) => {
    for kind in [Species.red, :cedar, :apple] {
      each_plot((index, at) => attempt(edit state, :plant(kind), index, at))
    }
  })
}

// An order for a few neighboring plots, on one strip or all three. Half are plantings, of a species
// that suits one of them. At the dam, one in four is a sluice.
fn likely_order(state: Game, edit rng: random.Rng) -> Text {
  if state.coast == :dam and rng.below(4) == 0 { return "sluice" }
  index = rng.below(3)
  strip = state.shore.strips[index]
  at = rng.below(17)
  strips = if rng.below(2) == 0 { "ABC" } else { shore.strip_name(index) }
  plots = "{strips}{at + 1}-{at + 1 + rng.below(4)}"
  flooding = model.flooding(strip, at, state.shore.sea)
  kinds = Species.all.filter(kind => model.suits(kind, flooding))
  if rng.below(2) == 0 and rng.choice(kinds) is some(kind) { return "plant {kind.name} {plots}" }
  "{["fence", "creek", "cut"][rng.below(3)]} {plots}"
}

// An undo of one plot that has been worked on this year, and of the same plot on any other strips.
fn likely_regret(state: Game, edit rng: random.Rng) -> Text {
  worked =
    state.ledger.flat_map(row => List.filled_by(20, at => at).filter(at => row[at] is not none))
  at = rng.choice(worked) else rng.below(20)
  "undo {["A", "B", "C", "ABC"][rng.below(4)]}{at + 1}"
}

// Eight orders, and then orders and undos of plots by turns.
pub const turns = 14

pub fn likely_line(state: Game, turn: Int, edit rng: random.Rng) -> Text {
  if turn >= 8 and turn % 2 == 1 {
    likely_regret(state, edit rng)
  } else {
    likely_order(state, edit rng)
  }
}
