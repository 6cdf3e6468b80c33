// A sitting at the game: takes each line that the player types, and returns the lines to print.
part specs/session

import ./answers { TakeBackReport, WorkReport }
import ./chronicle
import ./coasts { Coast }
import ./commands { Command }
import ./dams
import ./game { Game }
import ./ledgers
import ./manual
import ./news
import ./outlook
import ./places { Place }
import ./profile
import ./shore { Shore, StripIndex }
import ./survey
import ./works { Job }

// `year_starts` has the game as it stood when each year began, up to this one.
pub type Session { state: Game, year_starts: List<Game>, has_quit: Bool = false }
  claim @year_starts.size == @state.years_passed + 1
  claim every year, start in @year_starts { start.years_passed == year }

  // So no work can be taken back after `undo` or `next`.
  claim every start in @year_starts { start.ledger == ledgers.blank_ledger }

  // So `undo` makes and loses no mud at the dam.
  claim dams.mud_behind(@year_starts[@state.years_passed].dam) == dams.mud_behind(@state.dam)

// A session has no way to the clock or to fresh random numbers, so the same seed, coast and
// orders always give the same game.
pub fn Session.new(seed: u32, coast: Coast = :bay) -> Session uses nothing {
  claim result.state == Game.new(seed, coast) and result.year_starts == [result.state]

  state = Game.new(seed, coast)
  Session { state, year_starts: [state] }
}

pub fn Session.is_over(self) -> Bool { @has_quit or @state.ending() is not none }

pub fn Session.opening(self) -> List<Text> uses nothing {
  [manual.title(@state.seed, @state.coast)]
    + @profiles([0, 1, 2])
    + [manual.introduction(@state.coast), news.status(@state)]
}

// Every answer ends with the status line, which is the prompt, until the game is over.
pub fn Session.respond(edit self, line: Str) -> List<Text> uses nothing {
  require not @is_over()
  claim if commands.parse(line) fails { identical(self, old self) }

  var lines = List<Text>()
  {
    if commands.parse(line) is some(command) { lines = @run(command) }
  } catch mistake {
    lines = [mistake.advice]
  }

  if not @is_over() { lines.push(news.status(@state)) }
  lines
}

fn Session.run(edit self, command: Command) -> List<Text> {
  require not @is_over()

  // Undo goes back to the start of the year, which only `next` moves.
  claim if command is :undo { @state == (old @year_starts)[old @state.years_passed] }
  claim if command is not :next(_) { @year_starts == old @year_starts }
  claim if command is :next(years) and years > 0 { @year_starts[@state.years_passed] == @state }

  // `next` runs the years one by one, and keeps the start of each.
  claim if command is :next(years) { @state == game.years_on(old @state, years) }
  claim every year, start in @year_starts {
    start
      == if year <= old @state.years_passed {
        (old @year_starts)[year]
      } else {
        game.years_on(old @state, year - old @state.years_passed)
      }
  }

  // A command's job is ordered on just the plots that it names.
  claim if command is :work(job, places) { @state == after_work(old @state, job, places) }
  claim if command is :sluice { @state == game.after_sluice(old @state) }

  // Just the plots that are named are taken back, to how this year began. Each has two tries.
  claim if command is :take_back(places) {
    start = @year_starts[@state.years_passed].shore
    @state == after_taking_back(after_taking_back(old @state, start, places), start, places)
  }

  // Looking changes nothing, and only `quit` leaves the game.
  claim @has_quit == (command is :quit)
  claim if command is not :work(_, _) | :sluice | :next(_) | :undo | :take_back(_) {
    @state == old @state
  }

  match command {
    :work(job, places) => @with_warnings((edit sitting) => sitting.work(job, places))
    :sluice => @with_warnings((edit sitting) => sitting.sluice())
    :next(years) => @pass_years(years)
    :look(strips) => @profiles(strips)
    :survey(strips) => strips.flat_map(index => survey.of_strip(@state, index))
    :storm => survey.of_storm(@state)
    :history => @history()
    :undo => {
      @state = @year_starts[@state.years_passed]
      [answers.year_undone]
    }
    :take_back(places) => @with_warnings((edit sitting) => sitting.take_back(places))
    :rules => [manual.rules()]
    :help => [manual.help()]
    :quit => {
      @has_quit = true
      [answers.farewell]
    }
  }
}

fn Session.profiles(self, strips: [StripIndex]) -> List<Text> {
  var lines: List<Text> = [""]
  for index in strips {
    lines.append(profile.draw(@state.shore.strips[index], index, @state.shore.sea))
    lines.push("")
  }

  lines
}

fn Session.history(self) -> List<Text> { chronicle.draw(@year_starts.map(start => start.shore)) }

// What an order has to say for itself, and whether all of it was refused.
data Outcome { lines: List<Text>, is_refused: Bool }

// Carries out an order, and ends its answer with the dangers that it made surer.
fn Session.with_warnings(edit self, carry_out: fn(edit Session) -> Outcome) -> List<Text> {
  before = @state
  Outcome { lines, is_refused } = carry_out(edit self)
  if is_refused { return lines }  // It changed nothing, and looking ahead is costly.
  lines + answers.of_warnings(outlook.warnings(before, @state), @state.year())
}

// Each plot is done or refused by itself, in the order that they were named.
fn Session.work(edit self, job: Job, places: [Place]) -> Outcome {
  var report = WorkReport {}
  for place in places {
    receipt = @state.order(job, place.strip, place.at) catch refusal {
      report.refused.get_or_insert(refusal, []).push(place)
      continue
    }

    report.done.push(place)
    report.cost += receipt.cost
    report.wood_cut += receipt.wood_cut
  }

  Outcome { lines: answers.of_work(job, report), is_refused: report.done.is_empty() }
}

// Like a job, this goes plot by plot, and can put other plots' seedlings in danger.
fn Session.take_back(edit self, places: [Place]) -> Outcome {
  spec began = (old @year_starts)[old @state.years_passed].shore
  claim @state == after_taking_back(after_taking_back(old @state, began, places), began, places)

  // No plot is refused that a second undo would take back.
  claim every place in places { not can_take_back(@state, place) }

  start = @year_starts[@state.years_passed].shore
  var report = TakeBackReport {}
  for turn, place in places {
    invariant every tried in places[..turn] { not frees_means(@state, tried) }

    @state.take_back(start, place.strip, place.at) catch _ { continue }
    report.done.push(place)
  }

  // Those refunds may have freed a cut's wood. Each plot that's left yielded more than it cost, so
  // it can't free another, and one more try is enough.
  for turn, place in places {
    invariant every named in places { not frees_means(@state, named) }

    // A plot that is refused now stays refused.
    invariant every tried in places[..turn] { not can_take_back(@state, tried) }

    @state.take_back(start, place.strip, place.at) catch refusal {
      if not report.done.has(place) { report.refused.get_or_insert(refusal, []).push(place) }
      continue
    }

    report.done.push(place)
  }

  Outcome { lines: answers.of_take_back(report), is_refused: report.done.is_empty() }
}

fn Session.sluice(edit self) -> Outcome {
  held = @state.open_sluice() catch refusal {
    return Outcome { lines: [refusal.reason], is_refused: true }
  }

  Outcome { lines: [answers.of_sluice(held)], is_refused: false }
}

fn Session.pass_years(edit self, years: Int) -> List<Text> {
  require not @is_over()
  claim @state == game.years_on(old @state, years)

  var reports = List<Text>()
  for passed in 0..years {
    invariant @state == game.years_on(old @state, passed)

    reports.append(news.of_year(@state.advance()))
    @year_starts.push(@state)
    if @is_over() {
      proof game.an_ended_game_stays_as_it_is(old @state, passed + 1, years)
      break
    }
  }

  // The news comes after the profiles, where it won't have scrolled out of sight.
  var lines = @profiles([0, 1, 2]) + reports
  if @state.ending() is some(ending) {
    lines.append([""] + @history() + ["", news.verdict(@state, ending)])
  }

  lines
}
