// Helpers for the tests that type lines into a game, and read its answers.
import ./coasts { Coast }
import ./players { Style, give_orders }
import ./session { Session, game_of }

// Types these lines, and returns the answer to each.
pub fn type_in(edit sitting: Session, typed: [Str]) -> List<List<Text>> {
  typed.map(line => sitting.respond(line))
}

pub fn after_typing(typed: [Str], seed: u32 = 1, coast: Coast = :bay) -> Session {
  var sitting = Session.new(seed, coast)
  _ = type_in(edit sitting, typed)
  sitting
}

pub fn without_status(lines: [Text]) -> List<Text> {
  lines.filter(line => not line.starts_with("[Year"))
}

// An answer to `next`, without the profiles and the status line.
pub fn news_in(lines: [Text]) -> List<Text> {
  start = lines.find_where(line => line.starts_with("== Year")) else panic("no news")
  without_status(lines[start..])
}

// A new game's answer to the last of these lines, without its status line.
pub fn answer(typed: [Str], seed: u32 = 1, coast: Coast = :bay) -> Text {
  var sitting = after_typing(typed[..typed.size - 1], seed, coast)
  without_status(sitting.respond(typed[typed.size - 1])).join("\n")
}

// A new game's answers to all of these lines, without the profiles and the status lines.
pub fn story(typed: [Str], seed: u32 = 1, coast: Coast = :bay) -> Text {
  var sitting = Session.new(seed, coast), told = List<Text>()
  for lines in type_in(edit sitting, typed) {
    has_news = lines.any(line => line.starts_with("== Year"))
    told.append(if has_news { news_in(lines) } else { without_status(lines) })
  }

  told.join("\n")
}

// Types a line, and returns its answer, and the labor and wood that the status line then shows.
pub fn exchange(edit sitting: Session, line: Str) -> (Text, Int, Int) {
  lines = sitting.respond(line)
  status = lines[lines.size - 1].words().list()
  labor = status[6].to_int() else panic("no labor is shown")
  wood = status[9].to_int() else panic("no wood is shown")
  (lines[..lines.size - 1].join("\n"), labor, wood)
}

// The lines of an order's answer that follow what was done and refused.
pub fn warnings_in(lines: [Text]) -> List<Text> {
  start = lines.find_where(line => line.contains(" will ") or line.contains(" may "))
  copy lines[(start else lines.size - 1)..lines.size - 1]
}

// Gives a careful player's orders, and returns the answer to `next`.
pub fn play_a_year(edit sitting: Session) -> List<Text> {
  give_orders(edit game_of(edit sitting), Style {})
  sitting.respond("next")
}
