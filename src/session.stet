// A sitting at the game: takes each line that the player types, and returns the lines to print.
import ./chronicle
import ./coasts { Coast }
import ./commands { Command }
import ./dams
import ./game { Game, TakeBackRefusal }
import ./ledgers
import ./manual
import ./news
import ./outlook { Danger, Risk }
import ./places { Place, name_places }
import ./profile
import ./shore { Shore, StripIndex }
import ./storms
import ./survey
import ./works { Job, Refusal }

// `year_starts` has the game as it stood when each year began, up to this one.
pub type Session { state: Game, year_starts: List<Game>, has_quit: Bool = false }
  claim @year_starts.size == @state.years_passed + 1
  claim every year, start in @year_starts { start.years_passed == year }

  // So no work can be taken back after `undo` or `next`.
  claim every start in @year_starts { start.ledger == ledgers.blank_ledger }

  // So `undo` makes and loses no mud at the dam.
  claim dams.mud_behind(@year_starts[@state.years_passed].dam) == dams.mud_behind(@state.dam)

// A session has no way to the clock or to fresh random numbers, so the same seed, coast and
// orders always give the same game.
pub fn Session.new(seed: u32, coast: Coast = :bay) -> Session uses nothing {
  claim result.state == Game.new(seed, coast) and result.year_starts == [result.state]

  state = Game.new(seed, coast)
  Session { state, year_starts: [state] }
}

pub fn Session.is_over(self) -> Bool { @has_quit or @state.ending() is not none }

pub fn Session.opening(self) -> List<Text> uses nothing {
  [manual.title(@state.seed, @state.coast)]
    + @profiles([0, 1, 2])
    + [manual.introduction(@state.coast), news.status(@state)]
}

// Every answer ends with the status line, which is the prompt, until the game is over.
pub fn Session.respond(edit self, line: Str) -> List<Text> uses nothing {
  require not @is_over()
  claim if commands.parse(line) fails { identical(self, old self) }

  var lines = List<Text>()
  {
    if commands.parse(line) is some(command) { lines = @run(command) }
  } catch mistake {
    lines = [mistake.advice]
  }

  if not @is_over() { lines.push(news.status(@state)) }
  lines
}

// The game after the job has been ordered on each of these plots in turn.
spec fn after_work(state: Game, job: Job, places: [Place]) -> Game {
  last = places.last() else return state
  game.after_order(after_work(state, job, places[..places.size - 1]), job, last.strip, last.at)
}

// The game after each of these plots has been taken back in turn.
spec fn after_taking_back(state: Game, start: Shore, places: [Place]) -> Game {
  last = places.last() else return state
  earlier = after_taking_back(state, start, places[..places.size - 1])
  game.after_take_back(earlier, start, last.strip, last.at)
}

fn Session.run(edit self, command: Command) -> List<Text> {
  require not @is_over()

  // Undo goes back to the start of the year, which only `next` moves.
  claim if command is :undo { @state == (old @year_starts)[old @state.years_passed] }
  claim if command is not :next(_) { @year_starts == old @year_starts }
  claim if command is :next(years) and years > 0 { @year_starts[@state.years_passed] == @state }

  // `next` runs the years one by one, and keeps the start of each.
  claim if command is :next(years) { @state == game.years_on(old @state, years) }
  claim every year, start in @year_starts {
    start
      == if year <= old @state.years_passed {
        (old @year_starts)[year]
      } else {
        game.years_on(old @state, year - old @state.years_passed)
      }
  }

  // A command's job is ordered on just the plots that it names.
  claim if command is :work(job, places) { @state == after_work(old @state, job, places) }
  claim if command is :sluice { @state == game.after_sluice(old @state) }

  // Just the plots that are named are taken back, to how this year began. Each has two tries.
  claim if command is :take_back(places) {
    start = @year_starts[@state.years_passed].shore
    @state == after_taking_back(after_taking_back(old @state, start, places), start, places)
  }

  // Looking changes nothing, and only `quit` leaves the game.
  claim @has_quit == (command is :quit)
  claim if command is not :work(_, _) | :sluice | :next(_) | :undo | :take_back(_) {
    @state == old @state
  }

  match command {
    :work(job, places) => @work(job, places)
    :sluice => @sluice()
    :next(years) => @pass_years(years)
    :look(strips) => @profiles(strips)
    :survey(strips) => strips.flat_map(index => survey.of_strip(@state, index))
    :storm => survey.of_storm(@state)
    :history => @history()
    :undo => {
      @state = @year_starts[@state.years_passed]
      ["This year's orders are taken back."]
    }
    :take_back(places) => @take_back(places)
    :rules => [manual.rules()]
    :help => [manual.help()]
    :quit => {
      @has_quit = true
      ["You leave the shore to the tide."]
    }
  }
}

fn Session.profiles(self, strips: [StripIndex]) -> List<Text> {
  var lines: List<Text> = [""]
  for index in strips {
    lines.append(profile.draw(@state.shore.strips[index], index, @state.shore.sea))
    lines.push("")
  }

  lines
}

fn Session.history(self) -> List<Text> { chronicle.draw(@year_starts.map(start => start.shore)) }

// Each plot is done or refused by itself, in the order that they were named.
fn Session.work(edit self, job: Job, places: [Place]) -> List<Text> {
  before = @state
  var done = List<Place>(), refused = Map<Refusal, List<Place>>(), cost = 0, wood = 0
  for place in places {
    receipt = @state.order(job, place.strip, place.at) catch refusal {
      refused.get_or_insert(refusal, []).push(place)
      continue
    }

    done.push(place)
    cost += receipt.cost
    wood += receipt.wood_cut
  }

  var lines = List<Text>()
  if not done.is_empty() {
    price = cost.with_noun("day")
    lines.push(match job {
      :plant(kind) => "Planted {kind.name} on {name_places(done)}, for {price}."
      :fence => "Fenced {name_places(done)}, for {price}."
      :creek => "Opened a creek to {name_places(done)}, for {price}."
      :cut => "Cut {name_places(done)}, for {wood.with_noun("load")} of wood."
    })
  }

  for refusal, plots in refused { lines.push(refusal_line(plots, refusal.reason)) }
  if not done.is_empty() { lines.append(warning_lines(before, @state)) }

  lines
}

// The plot has work from this year, and with its refund the village has the wood that was cut
// there.
spec fn can_take_back(state: Game, place: Place) -> Bool {
  state.ledger[place.strip][place.at] is some(work)
    and state.purse.labor + state.purse.wood + work.cost >= work.wood_cut
}

// Taking the plot back would leave the village as much labor and wood, or more.
spec fn frees_means(state: Game, place: Place) -> Bool {
  state.ledger[place.strip][place.at] is some(work) and work.cost >= work.wood_cut
}

// Like a job, this goes plot by plot, and can put other plots' seedlings in danger.
fn Session.take_back(edit self, places: [Place]) -> List<Text> {
  // No plot is refused that a second undo would take back.
  claim every place in places { not can_take_back(@state, place) }

  before = @state
  start = @year_starts[@state.years_passed].shore
  var done = List<Place>(), refused = Map<TakeBackRefusal, List<Place>>()
  for turn, place in places {
    invariant every tried in places[..turn] { not frees_means(@state, tried) }

    @state.take_back(start, place.strip, place.at) catch _ { continue }
    done.push(place)
  }

  // Those refunds may have freed a cut's wood. Each plot that's left yielded more than it cost, so
  // it can't free another, and one more try is enough.
  for turn, place in places {
    invariant every named in places { not frees_means(@state, named) }
    invariant every tried in places[..turn] { not can_take_back(@state, tried) }

    @state.take_back(start, place.strip, place.at) catch refusal {
      if not done.has(place) { refused.get_or_insert(refusal, []).push(place) }
      continue
    }

    done.push(place)
  }

  refusals = refused.map((refusal, plots) => refusal_line(plots, refusal.reason))
  if done.is_empty() { return refusals }
  ["Took back this year's work on {name_places(done)}."] + refusals + warning_lines(before, @state)
}

fn refusal_line(plots: [Place], reason: Str) -> Text { "Not {name_places(plots)}: {reason}." }

fn Session.sluice(edit self) -> List<Text> {
  before = @state
  held = @state.open_sluice() catch refusal { return [refusal.reason] }
  price = dams.sluice_cost.with_noun("day")
  ["Opened the sluice for {dams.sluice_load} units, for {price}. The dam holds {held}."]
    + warning_lines(before, @state)
}

fn warning_lines(before: Game, after: Game) -> List<Text> {
  warnings = outlook.warnings(before, after)
  remedy = if storms.is_great_year(after.year()) {
    "a fence there or beyond outlasts the storm"
  } else {
    "you fence there or farther out"
  }

  var lines = List<Text>()
  for danger in Danger.all {
    for (risk, verb) in [(Risk.certain, "will"), (Risk.possible, "may")] {
      alike = warnings.filter(warning => warning.danger == danger and warning.risk == risk)
      if alike.is_empty() { continue }
      plots = name_places(alike.map(warning => warning.place))
      lines.push(match danger {
        :torn_out => "The great storm {verb} tear out {plots}."
        :rough_water => "Waves {verb} wash out {plots}, unless {remedy}."
        :too_dry => "Seedlings {verb} be too dry on {plots} by the year's end."
        :too_wet => "Seedlings {verb} be too wet on {plots} by the year's end."
      })
    }
  }

  lines
}

fn Session.pass_years(edit self, years: Int) -> List<Text> {
  var reports = List<Text>()
  for _ in 0..years {
    reports.append(news.of_year(@state.advance()))
    @year_starts.push(@state)
    if @is_over() { break }
  }

  // The news comes after the profiles, where it won't have scrolled out of sight.
  var lines = @profiles([0, 1, 2]) + reports
  if @state.ending() is some(ending) {
    lines.append([""] + @history() + ["", news.verdict(@state, ending)])
  }

  lines
}
