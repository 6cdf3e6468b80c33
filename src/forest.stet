// A year's growth: seedlings establish or fail, and stands thrive, ail, die or seed their
// neighbors.
import random
import ./shore { Plot, PlotIndex, SeaLevel, Stand, Strip, plot_count }
import ./species { Percent, Species }
import ./waves { Height }

// Higher everyday waves than this wash seedlings out.
pub const seedling_wave_limit = 250

// A grown, healthy stand drops seed on a neighboring plot in one year out of this many.
const seeding_odds = 5

pub table Fate | headline: Str {
  established  | "Seedlings took root"
  self_sown    | "The forest seeded itself"
  washed_out   | "Seedlings washed out by everyday waves"
  too_wet      | "Seedlings failed, too wet"
  too_dry      | "Seedlings failed, too dry"
  drowning     | "Trees are drowning"
  drying       | "Trees are drying out"
  drowned      | "Trees drowned"
  dried_out    | "Trees died, high and dry"
}

pub data Event { at: PlotIndex, fate: Fate }

// What becomes of one plot's stand, and the news of it if there's any.
data Outcome { stand: Stand?, fate: Fate? }

// The ranges as README.md gives them, and not as the table of species does.
pub spec fn is_in_range(kind: Species, flooding: Int) -> Bool {
  match kind {
    :apple => 40 <= flooding <= 60
    :red => 24 <= flooding <= 44
    :cedar => 6 <= flooding <= 28
  }
}

// Seedlings of this species establish here, fail, or are washed out.
fn seedling_fate(kind: Species, flooding: Percent, wave: Height) -> Fate {
  claim (result == :established) == (is_in_range(kind, flooding) and wave <= seedling_wave_limit)

  if flooding > kind.wettest { return :too_wet }
  if flooding < kind.driest { return :too_dry }
  if wave > seedling_wave_limit { :washed_out } else { :established }
}

fn age_one_year(stand: Stand, flooding: Percent) -> Outcome {
  if stand.species.tolerates(flooding) {
    return Outcome {
      stand: Stand { ..stand, age: stand.age + 1, stress: max(stand.stress - 1, 0) },
      fate: none,
    }
  }

  is_wet = flooding > stand.species.wettest
  if stand.stress == shore.max_stress {
    return Outcome { stand: none, fate: if is_wet { :drowned } else { :dried_out } }
  }

  Outcome {
    stand: Stand { ..stand, stress: stand.stress + 1 },
    fate: if is_wet { :drowning } else { :drying },
  }
}

fn outcome(present: Stand?, seed: Species?, flooding: Percent, wave: Height) -> Outcome {
  some(stand) = present else {
    if seed is some(kind) and seedling_fate(kind, flooding, wave) == :established {
      return Outcome { stand: Stand { species: kind, age: 1 }, fate: :self_sown }
    }

    return Outcome { stand: none, fate: none }
  }

  if stand.age > 0 { return age_one_year(stand, flooding) }
  fate = seedling_fate(stand.species, flooding, wave)
  Outcome { stand: if fate == :established { Stand { ..stand, age: 1 } } else { none }, fate }
}

// The seed, if any, that drifts onto a plot from the one on either side.
fn drifting_seed(strip: Strip, at: PlotIndex, edit rng: random.Rng) -> Species? {
  draw = rng.below(seeding_odds)
  if draw > 1 { return none }
  neighbor = try strip.plots.get(if draw == 0 { at - 1 } else { at + 1 })
  stand = try neighbor.stand
  if stand.vigor() == 100 { stand.species } else { none }
}

// Whatever stands after the year is within its species' range, or else had roots before and has
// ailed for one more year.
pub spec fn establishes_in_range(
  before: Strip,
  after: Strip,
  at: PlotIndex,
  sea: SeaLevel,
) -> Bool {
  some(stand) = after.plots[at].stand else return true
  is_survivor = before.plots[at].stand is some(earlier)
    and earlier.age > 0
    and earlier.species == stand.species
    and stand.age == earlier.age
    and stand.stress == earlier.stress + 1
  is_survivor or is_in_range(stand.species, shore.time_underwater(before, at, sea))
}

// The plot is in the species' range, and the everyday wave that comes up its own path is calm.
pub spec fn can_establish(kind: Species, strip: Strip, at: PlotIndex, sea: SeaLevel) -> Bool {
  is_in_range(kind, shore.time_underwater(strip, at, sea))
    and waves.on_plot(strip, at, waves.everyday(sea)) <= 250
}

spec fn drops_seed(strip: Strip, at: Int, kind: Species) -> Bool {
  strip.plots.get(at)?.stand is some(stand)
    and stand.species == kind
    and stand.is_grown()
    and stand.stress == 0
}

// All that a year's growth may leave on a plot. Only whether a seed arrives is left to chance.
pub spec fn may_grow_into(strip: Strip, at: PlotIndex, sea: SeaLevel, after: Stand?) -> Bool {
  some(stand) = strip.plots[at].stand else {
    some(sown) = after else return true
    return sown.age == 1
      and sown.stress == 0
      and can_establish(sown.species, strip, at, sea)
      and (drops_seed(strip, at - 1, sown.species) or drops_seed(strip, at + 1, sown.species))
  }

  if stand.age == 0 {
    if not can_establish(stand.species, strip, at, sea) { return after is none }
    return after == Stand { ..stand, age: 1 }
  }

  is_at_home = is_in_range(stand.species, shore.time_underwater(strip, at, sea))
  some(older) = after else return not is_at_home and stand.stress == 3
  older.species == stand.species
    and if is_at_home {
      older.age == stand.age + 1 and older.stress == max(stand.stress - 1, 0)
    } else {
      older.age == stand.age and older.stress == stand.stress + 1
    }
}

pub fn grow(edit strip: Strip, sea: SeaLevel, edit rng: random.Rng) -> List<Event> {
  claim every at in 0..plot_count { establishes_in_range(old strip, strip, at, sea) }
  claim every at in 0..plot_count { strip.plots[at].ground == (old strip).plots[at].ground }
  claim every at in 0..plot_count { may_grow_into(old strip, at, sea, strip.plots[at].stand) }
  claim every at in 0..plot_count {
    strip.plots[at] == Plot { ..(old strip).plots[at], stand: strip.plots[at].stand }
  }

  claim strip.homes == (old strip).homes

  before = copy strip
  var events = List<Event>()
  for at in 0..plot_count {
    seed = drifting_seed(before, at, edit rng)
    wave = waves.on_plot(before, at, waves.everyday(sea))
    next = outcome(before.plots[at].stand, seed, before.flooding(at, sea), wave)
    strip.plots[at].stand = next.stand
    if next.fate is some(fate) { events.push(Event { at, fate }) }
  }

  events
}
