import ./players { Style, give_orders }
import ./typing { after_typing, answer, news_in, play_a_year, story, type_in }

// Lets any test look at the game in a session, or give it orders without typing them.
pub fn game_of(sitting: Session) -> edit Game { sitting.state }

pub type Order = (Job, Place)

pub fn give(edit sitting: Session, orders: [Order]) {
  for (job, place) in orders { _ = sitting.run(:work(job, [place])) }
}

// Orders, and the years that they lead to.

test "an order for several plots is each plot's order in turn" (
  seed: u32,
  job: Job,
  places: List<Place>,
) {
  var together = Session.new(seed), in_turn = Game.new(seed)
  _ = together.run(:work(job, places))
  for place in places {
    _ = in_turn.order(job, place.strip, place.at) catch _ {}
  }

  expect together.state == in_turn
}

test "short forms, capitals, commas and reversed ranges play the same game" {
  var terse = Session.new(1), plain = Session.new(1)
  expect type_in(edit terse, ["P R c5-3", "f c8, b9", "Cut a1", "creek B9-3"])
    == type_in(edit plain, ["plant red C3-5", "fence B9 C8", "cut A1", "creek B3-9"])
  expect type_in(edit terse, ["s c", "n 2", "l c a"])
    == type_in(edit plain, ["survey C", "next 2", "look CA"])
}

test "several years at once are so many single years, in the game and in the news" (
  seed: u32,
  orders: List<Order>,
) {
  var at_once = Session.new(seed, each(Coast.all))
  give(edit at_once, orders)
  var one_by_one = copy at_once
  years = each(3, 7, 30)
  while not at_once.is_over() {
    expect at_once.respond("sluice") == one_by_one.respond("sluice")
    lines = at_once.respond("next {years}")
    var stories = List<Text>()
    for _ in 0..years {
      if one_by_one.is_over() { break }
      stories.append(news_in(one_by_one.respond("next")))
    }

    expect at_once == one_by_one
    expect news_in(lines) == stories
    expect lines.starts_with(one_by_one.profiles([0, 1, 2]))
  }
}

test "years stop passing when the village is lost" {
  text = answer(["next 30"])
  expect text.ends_with("You lose.") and not text.contains("== Year 30")
}

test "a game ends with the shore as each year left it, and then the verdict" {
  var sitting = Session.new(1), state = Game.new(1)
  var shores: List<shore.Shore> = [state.shore]
  while state.ending() is none {
    _ = state.advance()
    shores.push(state.shore)
  }

  last_words = chronicle.draw(shores) + ["", news.verdict(state, :abandoned)]
  expect sitting.respond("next 30").last_items(last_words.size) == last_words
}

test "any commands can be played to the end" (seed: u32, played: List<Command>) {
  var sitting = Session.new(seed, each(Coast.all))
  for command in played + [:next(30)] {
    if sitting.is_over() { break }
    _ = sitting.run(command)
  }

  expect sitting.is_over()
}

// Lines that change nothing.

expect answer([""]) == ""

test "each mistake is answered with its advice" {
  typed: [Str] = ["dance", "", "plant oak A1", "fence", "cut D1", "look A1", "next 31"]
  expect story(typed, coast: :ponds) == """
    That isn't a command. Type help to list them.
    Name apple, red or cedar, and then plots, as in: plant red A7-9.
    Name plots by strip (A, B, C) and number (1 to 20), as in: A7, A7-9 or ABC7.
    Name plots by strip (A, B, C) and number (1 to 20), as in: A7, A7-9 or ABC7.
    Name strips by their letters, as in: B or AC.
    Give a number of years from 1 to 30, as in: next 3.
    """
}

test "looking, mistakes and refused orders change nothing" {
  var sitting = after_typing(["next 2", "fence A9"])
  before = copy sitting
  _ = sitting.respond(
    each(
      "look",
      "survey",
      "storm",
      "history",
      "rules",
      "help",
      "",
      "dance",
      "next 0",
      "fence A10 D1",
      "fence A9 C20",
      "plant cedar C15",
      "cut C20",
      "creek A1 x",
      "undo A8 A10",
      "undo A9 x",
    )
  )
  expect sitting == before
}

test "undo or quit with a stray word after it does nothing but say how it's typed" {
  var sitting = after_typing(["plant red C3-5"])
  before = copy sitting
  status = "[Year 1 of 30 | labor 6 | wood 0 | homes 60 | great storm in 9 years]"
  expect sitting.respond(each("undo C", "undo C5 C21", "undo all", "undo C5 please"))
    == ["Name plots by strip (A, B, C) and number (1 to 20), as in: A7, A7-9 or ABC7.", status]
  expect sitting.respond("quit B")
    == ["Type quit by itself. It ends the game, and nothing is saved.", status]
  expect sitting == before
  expect sitting.respond("storm B") == sitting.respond("storm")
  expect sitting.respond("undo")[0] == "This year's orders are taken back."
  expect sitting.respond("quit") == ["You leave the shore to the tide."]
}

test "no command changes the game unless all of its words are understood" (text: Text) {
  var sitting = after_typing(["plant red C3-5"])
  command = each(
    "plant red C6",
    "fence C8",
    "creek C9",
    "cut A1",
    "next",
    "next 2",
    "undo",
    "undo C5",
    "quit",
  )
  var meant = copy sitting
  _ = meant.respond(command)
  expect meant != sitting

  // No command has a use for a word that begins with x.
  var mistyped = copy sitting
  _ = mistyped.respond("{command}{each(" ", ",", "\t")}x{text}")
  expect mistyped == sitting
}

// Views and pages.

test "the opening draws all three strips" {
  titles = Session.new(1).opening().filter(line => line.starts_with("Strip"))
  expect titles.map(title => title.first_bytes(7)) == ["Strip A", "Strip B", "Strip C"]
}

test "each view shows the strips asked for, as they stand after this year's orders" {
  var sitting = Session.new(1)
  for _ in 0..12 { _ = play_a_year(edit sitting) }

  _ = type_in(edit sitting, ["cut ABC1-6", "fence ABC13"])
  state = sitting.state
  prompt: List<Text> = [news.status(state)]
  for index, name in ["A", "B", "C"] {
    drawn = profile.draw(state.shore.strips[index], index, state.shore.sea)
    expect sitting.respond("look {name}") == [""] + drawn + [""] + prompt
    expect sitting.respond("survey {name}") == survey.of_strip(state, index) + prompt
  }

  expect sitting.respond("storm") == survey.of_storm(state) + prompt
  expect sitting.respond("rules") == [manual.rules()] + prompt
  expect sitting.respond("help") == [manual.help()] + prompt
}

test "the history has the start and each year since" {
  expect answer(["next 2", "cut A1", "history"]).lines()[1..4].map(line => line[..9])
    == ["   0  CCC", "   1  CCC", "   2  CCC"]
}

test "the history follows seedlings, fences and ailing trees" {
  expect answer(["plant red C3-5", "fence C8", "next 3", "cut A1", "history"], seed: 5) == """
    year  strip A               strip B               strip C               homes
       0  CCC.RR..........~~~~  .....R.A......~~~~~~  .R..........~~~~~~~~     60
       1  CCCrRR..........~~~~  .....RrA......~~~~~~  .Rrrr..#...~~~~~~~~~     60
       2  CCCr!R..........~~~~  .....!!!......~~~~~~  .Rrrr..#...~~~~~~~~~     60
       3  CCCr!!.........~~~~~  ....~!!!......~~~~~~  .!rrr.~#...~~~~~~~~~     60
          R grown   r young   ! ailing   # fence   . mud   ~ too wet for trees
    """
}

test "a page is shown whatever follows its name" (text: Text) {
  page = each("storm", "history", "rules", "help")
  expect answer(["{page} {text}"]) == answer([page])
}

test "the game's own pages fit in 80 columns" {
  coast = each(Coast.all)
  typed =
    each("help", "rules", "survey", "storm", "history", "next", "x", "plant", "cut", "sluice x")
  text = Session.new(1, coast).opening().join("\n") + "\n" + answer([typed], coast: coast)
  expect text.lines().all(line => line.char_count() <= 80)
}

test "the survey fits in 80 columns when a plot has ailing trees, a fence and a creek" {
  text = answer(["next", "fence B8", "creek B8", "survey B"])
  expect text.contains("ailing 1/3, fence 4y")
  expect text.lines().all(line => line.char_count() <= 80)
}

test "in any year, the survey and the other views fit in 80 columns" (seed: u32) {
  var sitting = Session.new(seed, each(Coast.all))
  while not sitting.is_over() {
    // Ailing trees, fences and creeks make for the longest rows.
    give_orders(edit sitting.state, Style { cutting: :no_trees })
    var cluttered = copy sitting
    _ = type_in(edit cluttered, ["cut A1-20", "creek BC1", "fence BC1-20"])
    for view in ["survey", "look", "storm", "history"] {
      expect cluttered.respond(view).all(line => line.char_count() <= 80)
    }

    _ = sitting.respond("next")
  }
}
