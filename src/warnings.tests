// The warnings that follow an order: by example, against the model, and against what then happens.
import random
import ./coasts { Coast }
import ./commands
import ./game { Game }
import ./model
import ./places { Place, name_places }
import ./players { likely_line, turns }
import ./samples { shore_after_tides }
import ./session { Session, game_of }
import ./species { Species }
import ./typing { after_typing, answer, play_a_year, warnings_in, without_status }

test "the warning follows the strip that was planted, and comes true" {
  fenced = each("A", "B", "C")
  var sitting = after_typing(["fence {fenced}14"])
  plots: [Str] = ["A12", "B12", "C11"]
  rough = plots.filter(plot => not plot.starts_with(fenced)).join(" ")
  expect sitting.respond("plant apple {plots.join(" ")}")[1]
    == "Waves will wash out {rough}, unless you fence there or farther out."
  expect sitting.respond("next").has("Seedlings washed out by everyday waves: {rough}")
}

test "seedlings that the rising sea leaves in rough water are warned of" {
  var sitting = Session.new(9)
  warning = sitting.respond("plant apple A9")[1]
  expect sitting.respond("next").has("Seedlings washed out by everyday waves: A9")
  expect warning.contains("wash out A9")
}

test "seedlings that the year's mud shelters aren't said to be doomed" {
  var sitting = Session.new(297)
  warning = sitting.respond("plant red B7")[1]
  expect sitting.respond("next").has("Seedlings took root: B7")
  expect not warning.contains("will wash out")
}

test "a fence that will lift seedlings out of their range is warned of" {
  expect answer(["plant apple A10", "fence A10"])
    == "Fenced A10, for 3 days.\nSeedlings will be too dry on A10 by the year's end."
  expect answer(["plant apple A10", "fence A10", "next"]).contains("failed, too dry: A10")
}

test "a planting that the year will leave too wet is warned of, and again after an undo" {
  typed: [Str] = ["plant red B4", "plant cedar C1 B2", "undo", "plant red B4"]
  expect answer(typed[..each(1, 4)])
    == "Planted red on B4, for 2 days.\nSeedlings will be too wet on B4 by the year's end."
  expect answer(typed[..2])
    == "Planted cedar on B2 C1, for 4 days.\nSeedlings may be too wet on B2 C1 by the year's end."
}

test "a cut that lets waves onto seedlings is warned of, and only once" {
  typed: [Str] = ["plant red B7", "cut B8", "fence C8", "fence B8"]
  expect answer(typed[..1]) == "Planted red on B7, for 2 days."
  expect answer(typed[..2]) == """
    Cut B8, for 3 loads of wood.
    Waves will wash out B7, unless you fence there or farther out.
    """
  expect answer(typed[..3]) == "Fenced C8, for 3 days."
  expect answer(typed)
    == "Fenced B8, for 3 days.\nSeedlings may be too wet on B7 by the year's end."
}

test "a creek that drains seedlings is warned of, and a refused one isn't" {
  typed: [Str] = ["plant apple B4-5", "creek B4", "creek B4"]
  expect answer(typed[..1]) == "Planted apple on B4-5, for 4 days."
  expect answer(typed[..2])
    == "Opened a creek to B4, for 6 days.\nSeedlings will be too dry on B4-5 by the year's end."
  expect answer(typed) == "Not B4: the creek already reaches there."
}

test "a danger is warned of again when it goes from may to will" {
  typed: [Str] = ["plant cedar B2", "fence A12", "fence B6"]
  expect answer(typed[..1])
    == "Planted cedar on B2, for 2 days.\nSeedlings may be too wet on B2 by the year's end."
  expect answer(typed[..2]) == "Fenced A12, for 3 days."
  expect answer(typed)
    == "Fenced B6, for 3 days.\nSeedlings will be too wet on B2 by the year's end."
}

test "a danger that neither the leanest nor the richest river brings is warned of" {
  expect answer(["fence A10", "plant red A9"], seed: 12)
    == "Planted red on A9, for 2 days.\nSeedlings may be too wet on A9 by the year's end."
}

test "a plot is named for each of its dangers, after the order's other lines" {
  expect answer(["plant apple A15-17"], seed: 7) == """
    Planted apple on A15-16, for 4 days.
    Not A17: too wet for that species.
    Waves will wash out A15-16, unless you fence there or farther out.
    Seedlings will be too wet on A16 by the year's end.
    """
}

test "each will comes just before its may" {
  expect answer(["cut A1-6", "plant red ABC1-20"], seed: 33).lines()[4..] == [
    "Waves will wash out A10 C6-7, unless you fence there or farther out.",
    "Waves may wash out A9, unless you fence there or farther out.",
    "Seedlings will be too wet on B4 by the year's end.",
    "Seedlings may be too wet on C7 by the year's end.",
  ]
}

test "fences that take mud from another strip's seedlings are warned of" {
  expect answer(["plant red A9"], seed: 9).contains("Waves may wash out A9")
  expect answer(["plant red A9", "fence C8-10"], seed: 9)
    == "Fenced C8-10, for 9 days.\nWaves will wash out A9, unless you fence there or farther out."
}

test "seedlings that this year's great storm will tear out, or leave unfenced, are warned of" {
  typed: [Str] = ["next 9", "fence C14", "plant apple C6-9", "next"]
  expect answer(typed).contains("Fences or young trees torn out: C8-9 C14")
  expect answer(typed).contains("Seedlings washed out by everyday waves: C6-7")
  expect answer(typed[..3]) == """
    Planted apple on C6-9, for 8 days.
    The great storm will tear out C8-9.
    Waves will wash out C6-9, unless a fence there or beyond outlasts the storm.
    """
}

test "behind a fence that outlasts the great storm, there is no warning of waves" {
  typed: [Str] = ["next 9", "fence C7", "plant apple C6-7", "next"]
  expect answer(typed[..3])
    == "Planted apple on C6-7, for 4 days.\nSeedlings may be too dry on C7 by the year's end."
  expect answer(typed).contains("Seedlings took root: C6-7")
}

test "the great storm may tear out seedlings and their fence, if that depends on the river" {
  expect answer(["next 9", "fence A11", "plant apple A11"], seed: 2, coast: :dam) == """
    Planted apple on A11, for 2 days.
    The great storm may tear out A11.
    Waves may wash out A11, unless a fence there or beyond outlasts the storm.
    """
}

test "a lesser storm stays secret" {
  typed: [Str] = ["next 8", "fence C14", "plant apple C9", "next"]
  expect answer(typed[..3]) == "Planted apple on C9, for 2 days."
  expect answer(typed).contains("Seedlings washed out by everyday waves: C9")
}

test "with no seedlings, there is nothing to warn of" {
  expect answer([each("creek A12", "cut B8")]).lines().size == 1
}

// Tries each planting that's allowed in each year of a well-played game, on a copy of that year.
fn each_planting(seed: u32, check: fn(Session, Place, [Text])) {
  var played = Session.new(seed)
  while not played.is_over() {
    for index, strip in game_of(played).shore.strips {
      for at in 0..20 {
        flooding = model.flooding(strip, at, game_of(played).shore.sea)
        kind = Species.all.first_where(kind => model.suits(kind, flooding)) else continue
        if strip.plots[at].stand is not none { continue }

        var sitting = copy played
        place = Place { strip: index, at }
        lines = without_status(sitting.respond("plant {kind.name} {name_places([place])}"))
        expect lines[0].starts_with("Planted")
        check(sitting, place, lines[1..])
      }
    }

    _ = play_a_year(edit played)
  }
}

fn is_rough_after_tides(state: Game, on_bay: Int, place: Place) -> Bool {
  shore = shore_after_tides(state, on_bay)
  storm = model.great_storm(state.years_passed + 1)
  model.dangers(shore.strips[place.strip], place.at, shore.sea, storm).has(:rough_water)
}

test "in any year, planting is warned of just where the model finds that water can be rough" {
  each_planting(u32(each(0..3)), (sitting, place, warnings) => {
    rivers = [1100, 1200, 1300, 1400, 1500]
    rough = rivers.count(river => is_rough_after_tides(game_of(sitting), river, place))
    verb = if rough == rivers.size { "will" } else { "may" }
    warning = expected_warning(:rough_water, verb, [place], game_of(sitting).year())
    of_waves = warnings.filter(line => line.starts_with("Waves"))
    expect of_waves.join("\n") == if rough == 0 { "" } else { warning }
  })
}

test "what's said of a planting comes true, unless a lesser storm makes it worse" (seed: u32) {
  each_planting(seed, (sitting, place, warnings) => {
    var later = copy game_of(sitting)
    report = later.advance()
    fate = report.events[place.strip].first_where(event => event.at == place.at)?.fate
    is_torn_out = report.storm is some(storm) and storm.landfalls[place.strip].wrecked.has(place.at)
    if report.storm is none or report.year % 10 == 0 {
      if warnings.is_empty() { expect fate == :established }
      if not warnings.any(line => line.contains("tear out")) { expect not is_torn_out }
      if not warnings.any(line => line.contains("wash out")) { expect fate != :washed_out }
      if warnings.any(line => line.contains("will tear out")) { expect is_torn_out }
      if not is_torn_out {
        if warnings.any(line => line.contains("will be too dry")) { expect fate == :too_dry }
        if warnings.any(line => line.contains("will be too wet")) { expect fate == :too_wet }
      }
    }

    if warnings.any(line => line.contains(" will ")) { expect fate != :established }
  })
}

fn plots_in(warning: Str) -> List<Place> {
  names = warning.trim_suffix(".").words().filter(word => word.size > 1 and word[1].is_digit())
  :work(_, plots) = commands.parse("cut {names.join(" ")}") else panic("no plots are named")
  plots
}

// The line that should warn of a danger. The verb is "will" or "may".
fn expected_warning(danger: model.Danger, verb: Str, places: [Place], year: Int) -> Text {
  plots = name_places(places)
  match danger {
    :torn_out => "The great storm {verb} tear out {plots}."
    :rough_water if year % 10 == 0 =>
      "Waves {verb} wash out {plots}, unless a fence there or beyond outlasts the storm."
    :rough_water => "Waves {verb} wash out {plots}, unless you fence there or farther out."
    :too_dry => "Seedlings {verb} be too dry on {plots} by the year's end."
    :too_wet => "Seedlings {verb} be too wet on {plots} by the year's end."
  }
}

// The dangers that these warnings say will come to a plot.
fn certain_dangers(warnings: [Text], place: Place, year: Int) -> List<model.Danger> {
  warnings.filter_map(line => {
    plots = plots_in(line)
    if not plots.has(place) { return none }
    model.Danger.all.first_where(danger => line == expected_warning(danger, "will", plots, year))
  })
}

test "with no lesser storm, unwarned seedlings take root, and what will come does come" (
  seed: u32,
) {
  var played = Session.new(seed, each(Coast.all)), rng = random.new(seed)
  while not played.is_over() {
    var sitting = copy played, warned = Set<Place>()
    for turn in 0..turns {
      warnings = warnings_in(sitting.respond(likely_line(game_of(sitting), turn, edit rng)))
      for line in warnings { warned.extend(plots_in(line)) }

      var later = copy game_of(sitting)
      storm = later.advance().storm?.swell
      if storm is not none and later.years_passed % 10 != 0 { break }
      for index, start in game_of(sitting).shore.strips {
        end = later.shore.strips[index]
        settled = model.after_mud(start, end)
        judged = model.as_judged(start, end, storm)
        for at, plot in start.plots {
          if plot.stand?.age != 0 { continue }
          place = Place { strip: index, at }
          if not warned.has(place) { expect end.plots[at].has_roots() }
          met = model.dangers(settled, at, later.shore.sea, storm)
          for danger in certain_dangers(warnings, place, later.years_passed) {
            expect met.has(danger)

            // A plot that the storm clears may be seeded in the same year.
            expect judged.plots[at].stand is none or end.plots[at].stand is none
          }
        }
      }
    }

    _ = play_a_year(edit played)
  }
}

// For each danger and plot of seedlings, how many of the 401 rivers bring it.
fn rivers_that_bring(state: Game) -> Map<(model.Danger, Place), Int> {
  storm = model.great_storm(state.years_passed + 1)
  var counts = Map<(model.Danger, Place), Int>()
  for on_bay in 1100..=1500 {
    shore = shore_after_tides(state, on_bay)
    for index, strip in shore.strips {
      for at, plot in strip.plots {
        if plot.stand?.age != 0 { continue }
        for danger in model.dangers(strip, at, shore.sea, storm) {
          counts.increment((danger, Place { strip: index, at }))
        }
      }
    }
  }

  counts
}

test "each order is warned of just where the model finds that it made a danger surer" (seed: u32) {
  var sitting = Session.new(seed, each(Coast.all)), rng = random.new(seed)
  for _ in 0..each(rng.below(20), 9 + 10 * rng.below(3)) {
    var later = copy sitting
    _ = play_a_year(edit later)
    if not later.is_over() { sitting = later }
  }

  // Felling the forest pays for a shore full of seedlings, some at each end of their range.
  _ = sitting.respond("cut ABC1-20")
  var before = Map<(model.Danger, Place), Int>()
  for turn in 0..turns {
    order = if turn == 0 {
      "plant {Species.all[rng.below(3)].name} ABC1-20"
    } else {
      likely_line(game_of(sitting), turn, edit rng)
    }

    warnings = warnings_in(sitting.respond(order))
    after = rivers_that_bring(game_of(sitting))
    var expected = List<Text>()
    for danger in model.Danger.all {
      var will = List<Place>(), may = List<Place>()
      for key, rivers in after {
        if key.0 != danger { continue }
        if rivers == 401 and before.get(key) != 401 { will.push(key.1) }
        if rivers < 401 and not before.has(key) { may.push(key.1) }
      }

      if not will.is_empty() {
        expected.push(expected_warning(danger, "will", will, game_of(sitting).year()))
      }

      if not may.is_empty() {
        expected.push(expected_warning(danger, "may", may, game_of(sitting).year()))
      }
    }

    expect warnings == expected
    before = after
  }
}
