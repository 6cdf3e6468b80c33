// Reads what the player types.
import ./dams
import ./game
import ./places { Place }
import ./shore { PlotIndex, StripIndex, plot_count }
import ./species { Species }
import ./works { Job }

pub type Command =
  | work(Job, List<Place>)
  | sluice
  | next(Int)
  | look(List<StripIndex>)
  | survey(List<StripIndex>)
  | storm
  | history
  | undo
  | take_back(List<Place>)
  | rules
  | help
  | quit

pub table Mistake  | advice: Str {
  unknown_command  | "That isn't a command. Type help to list them."
  no_species       | "Name apple, red or cedar, and then plots, as in: plant red A7-9."
  bad_plots        | "Name plots by strip (A, B, C) and number (1 to {plot_count}), as in: A7, A7-9 or ABC7."
  bad_strips       | "Name strips by their letters, as in: B or AC."
  bad_years        | "Give a number of years from 1 to {game.last_year}, as in: next 3."
  quit_not_alone   | "Type quit by itself. It ends the game, and nothing is saved."
  sluice_not_alone | "Type sluice by itself. It lets {dams.sluice_load} units through, for {dams.sluice_cost} days."
}

// Reads letters such as "ac".
fn parse_strips(letters: Str) -> List<StripIndex>? {
  var strips = List<StripIndex>()
  for letter in letters.bytes {
    strips.push_unique(try StripIndex.of(Int(letter) - Int('a')))
  }

  if strips.is_empty() { none } else { strips }
}

fn parse_plot(digits: Str) -> PlotIndex? { PlotIndex.of((try digits.parse_digits(10)) - 1) }

// Reads a word such as "a7", "a7-9" or "abc9-7".
fn parse_area(word: Str) -> List<Place>? {
  split = try word.bytes.find_where(byte => not byte.is_letter())
  strips = try parse_strips(word[..split])
  (from, to) = word[split..].cut('-')
  first = try parse_plot(from)
  last = try parse_plot(to else from)

  var places = List<Place>()
  for step in 0..=(last - first).abs() {
    for strip in strips {
      places.push(Place { strip, at: first + step * (last - first).sign() })
    }
  }

  places
}

fn parse_places(words: [Str]) -> List<Place> {
  if words.is_empty() { fail Mistake.bad_plots }
  var places = List<Place>()
  for word in words {
    for place in parse_area(word) else fail Mistake.bad_plots { places.push_unique(place) }
  }

  places
}

// A creek costs least when it's dug in one go, so each strip's plots trade turns, to put the
// innermost first. The strips keep their turns.
fn innermost_first(places: [Place]) -> List<Place> {
  var waiting = places.sorted_by(place => place.at)
  places.map(named => {
    next =
      waiting.find_where(place => place.strip == named.strip) else panic("each plot has a turn")
    waiting.remove(next)
  })
}

// No letters means every strip.
fn parse_strip_choice(words: [Str]) -> List<StripIndex> {
  parse_strips(if words.is_empty() { "abc" } else { words.join("") }) else fail Mistake.bad_strips
}

// A species goes by its name or its first letter.
fn parse_species(word: Str) -> Species? {
  Species.all.first_where(kind => word == kind.name or word == kind.letter.lower_ascii())
}

fn parse_years(words: [Str]) -> Int {
  if words.is_empty() { return 1 }
  if words is [word] and word.to_int() is some(years) and 1 <= years <= game.last_year {
    return years
  }

  fail Mistake.bad_years
}

// Returns none for a blank line.
pub fn parse(line: Str) -> Command? {
  text = line.lower_ascii().replace(",", " ")
  words = text.words().list()
  verb = try words.first()
  rest = words[1..]
  match verb {
    "plant" | "p" => {
      kind = parse_species(rest.first() else "") else fail Mistake.no_species
      :work(:plant(kind), parse_places(rest[1..]))
    }
    "fence" | "f" => :work(:fence, parse_places(rest))
    "creek" => :work(:creek, innermost_first(parse_places(rest)))
    "cut" => :work(:cut, parse_places(rest))
    "sluice" => if rest.is_empty() { :sluice } else { fail Mistake.sluice_not_alone }
    "next" | "n" => :next(parse_years(rest))
    "look" | "l" => :look(parse_strip_choice(rest))
    "survey" | "s" => :survey(parse_strip_choice(rest))
    "storm" => :storm
    "history" => :history
    "undo" => if rest.is_empty() { :undo } else { :take_back(parse_places(rest)) }
    "rules" => :rules
    "help" | "?" => :help
    "quit" => if rest.is_empty() { :quit } else { fail Mistake.quit_not_alone }
    else => fail Mistake.unknown_command
  }
}
