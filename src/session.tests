import ./players { Style, give_orders }
import ./typing { after_typing, answer, news_in, play_a_year, story, type_in, without_status }

// Lets any test look at the game in a session, or give it orders without typing them.
pub fn game_of(sitting: Session) -> edit Game { sitting.state }

pub type Order = (Job, Place)

pub fn give(edit sitting: Session, orders: [Order]) {
  for (job, place) in orders { _ = sitting.run(:work(job, [place])) }
}

expect answer(["fence A9-10"]) == "Fenced A9-10, for 6 days."
expect answer(["creek B3"]) == "Opened a creek to B3, for 6 days."
expect answer(["cut A1 A4"]) == "Cut A1, for 9 loads of wood.\nNot A4: nothing grows there."
expect answer(["fence C8", "plant red C3-5"]) == "Planted red on C3-5, for 6 days."
expect answer([""]) == ""

test "an order does the plots that it can, and says why not the rest" {
  expect answer(["plant apple C6-14"]).contains("Not C13-14: too wet for that species.")
  expect answer(["plant apple A9-16"]) == """
    Planted apple on A10-15, for 12 days.
    Not A9: too dry for that species.
    Not A16: not enough labor or wood.
    Waves will wash out A10-15, unless you fence there or farther out.
    """
}

test "a creek that's named from the sea inward costs a day for three plots" {
  expect answer(["creek B20-9"]).lines()[0] == "Opened a creek to B9, for 4 days."
}

test "a creek that's too dear is dug to the innermost named plot that can be paid for" {
  expect answer(["fence A9-11", each("creek B1-20", "creek B20-1")]) == """
    Opened a creek to B12, for 3 days.
    Not B1-11: not enough labor or wood.
    Not B13-20: the creek already reaches there.
    """
}

test "however its plots are named, a creek costs a day for three of those dug" (
  first: Place,
  others: List<Place>,
) {
  var sitting = after_typing(["cut ABC1-20"])  // This wood pays for any creek.
  before = sitting.state.purse
  named = [first] + others
  _ = sitting.respond("creek " + named.map(place => name_places([place])).join(" "))

  var price = 0
  for index, strip in sitting.state.coast.strips {
    head = named.filter(place => place.strip == index).min_by(place => place.at)?.at else 20
    expect strip.plots.map(plot => plot.has_creek) == List.filled_by(20, at => at >= head)
    price += (20 - head).ceil_div(3)
  }

  after = sitting.state.purse
  expect after.labor + after.wood == before.labor + before.wood - price
}

test "a creek can cost a pond mud, and the rules say so" {
  var ponded = Session.new(299), drained = Session.new(299)
  expect ponded.state.coast.strips[1].is_ponded(4, 0)
  _ = drained.respond("creek B5")
  _ = ponded.respond("next")
  _ = drained.respond("next")
  expect drained.state.coast.strips[1].plots[4].ground
    < ponded.state.coast.strips[1].plots[4].ground

  page = answer(["rules"]).replace("\n", " ")
  expect not page.contains("brings them mud")
  expect page.contains(
    "muddier water, but a drained plot is underwater for less time, and can gain less"
  )
}

test "the forecast counts every home that this year's great storm takes" {
  expect answer(["next 9", "storm"], seed: 64) == """
    If year 10's great storm, with 1.65 m waves, came after the leanest river:
      Ward A: 0.47 m waves, 2 of 20 homes at risk
      Ward B: 0.77 m waves, 7 of 18 homes at risk
      Ward C: 0.79 m waves, 7 of 17 homes at risk
    Homes stand waves up to 0.40 m. This allows for the year's sea and mud.
    """
  expect answer(["next 9", "storm", "next"], seed: 64).contains("Only 39 of 60 homes stand.")
}

test "the forecast allows for this year's orders at the dam" {
  typed: [Str] = ["next 9", "fence A11", "plant apple A11", "storm"]
  expect answer(typed, seed: 2, site: :dam) == """
    If year 10's great storm, with 1.65 m waves, came after the leanest river:
      Ward A: 0.39 m waves, 0 of 20 homes at risk
      Ward B: 0.83 m waves, 8 of 18 homes at risk
      Ward C: 0.69 m waves, 5 of 19 homes at risk
    Homes stand waves up to 0.40 m. This allows for the year's sea and mud.
    """
}

test "a sluice lowers the waves in this year's forecast, but not in the survey" {
  var sitting = after_typing(["next 9"], seed: 99, site: :dam)
  surveyed = without_status(sitting.respond("survey C"))
  expect sitting.respond("storm")[1..4] == [
    "  Ward A: 0.45 m waves, 1 of 20 homes at risk",
    "  Ward B: 0.83 m waves, 8 of 13 homes at risk",
    "  Ward C: 0.80 m waves, 7 of 14 homes at risk",
  ]

  _ = sitting.respond("sluice")
  expect without_status(sitting.respond("survey C")) == surveyed
  expect sitting.respond("storm")[1..4] == [
    "  Ward A: 0.44 m waves, 1 of 20 homes at risk",
    "  Ward B: 0.83 m waves, 8 of 13 homes at risk",
    "  Ward C: 0.79 m waves, 7 of 14 homes at risk",
  ]
}

test "years stop passing when the village is lost" {
  text = answer(["next 30"])
  expect text.ends_with("You lose.") and not text.contains("== Year 30")
}

test "undo or quit with a stray word after it does nothing but say how it's typed" {
  var sitting = after_typing(["plant red C3-5"])
  before = copy sitting
  status = "[Year 1 of 30 | labor 6 | wood 0 | homes 60 | great storm in 9 years]"
  expect sitting.respond(each("undo C", "undo C5 C21", "undo all", "undo C5 please"))
    == ["Name plots by strip (A, B, C) and number (1 to 20), as in: A7, A7-9 or ABC7.", status]
  expect sitting.respond("quit B")
    == ["Type quit by itself. It ends the game, and nothing is saved.", status]
  expect sitting == before
  expect sitting.respond("storm B") == sitting.respond("storm")
  expect sitting.respond("undo")[0] == "This year's orders are taken back."
  expect sitting.respond("quit") == ["You leave the shore to the tide."]
}

test "no command changes the game unless all of its words are understood" (text: Text) {
  var sitting = after_typing(["plant red C3-5"])
  command = each(
    "plant red C6",
    "fence C8",
    "creek C9",
    "cut A1",
    "next",
    "next 2",
    "undo",
    "undo C5",
    "quit",
  )
  var meant = copy sitting
  _ = meant.respond(command)
  expect meant != sitting

  // No command has a use for a word that begins with x.
  var mistyped = copy sitting
  _ = mistyped.respond("{command}{each(" ", ",", "\t")}x{text}")
  expect mistyped == sitting
}

test "a page is shown whatever follows its name" (text: Text) {
  page = each("storm", "history", "rules", "help")
  expect answer(["{page} {text}"]) == answer([page])
}

test "the history has the start and each year since" {
  expect answer(["next 2", "cut A1", "history"]).lines()[1..4].map(line => line[..9])
    == ["   0  CCC", "   1  CCC", "   2  CCC"]
}

test "the opening's advice works on any shore" (seed: u32) {
  var sitting = Session.new(seed)
  expect sitting.respond("plant red C3-5")[0] == "Planted red on C3-5, for 6 days."
  expect sitting.respond("fence C8")[0] == "Fenced C8, for 3 days."
  expect sitting.respond("next").has("Seedlings took root: C3-5")
}

test "the game's own pages fit in 80 columns" {
  site = each(Site.all)
  typed =
    each("help", "rules", "survey", "storm", "history", "next", "x", "plant", "cut", "sluice x")
  text = Session.new(1, site).opening().join("\n") + "\n" + answer([typed], site: site)
  expect text.lines().all(line => line.char_count() <= 80)
}

test "the survey fits in 80 columns when a plot has ailing trees, a fence and a creek" {
  text = answer(["next", "fence B8", "creek B8", "survey B"])
  expect text.contains("ailing 1/3, fence 4y")
  expect text.lines().all(line => line.char_count() <= 80)
}

test "in any year, the survey and the other views fit in 80 columns" (seed: u32) {
  var sitting = Session.new(seed, each(Site.all))
  while not sitting.is_over() {
    // Ailing trees, fences and creeks make for the longest rows.
    give_orders(edit sitting.state, Style { cutting: :no_trees })
    var cluttered = copy sitting
    _ = type_in(edit cluttered, ["cut A1-20", "creek BC1", "fence BC1-20"])
    for view in ["survey", "look", "storm", "history"] {
      expect cluttered.respond(view).all(line => line.char_count() <= 80)
    }

    _ = sitting.respond("next")
  }
}

test "any commands can be played to the end" (seed: u32, played: List<Command>) {
  var sitting = Session.new(seed, each(Site.all))
  for command in played + [:next(30)] {
    if sitting.is_over() { break }
    _ = sitting.run(command)
  }

  expect sitting.is_over()
}

test "looking, mistakes and refused orders change nothing" {
  var sitting = after_typing(["next 2", "fence A9"])
  before = copy sitting
  _ = sitting.respond(
    each(
      "look",
      "survey",
      "storm",
      "history",
      "rules",
      "help",
      "",
      "dance",
      "next 0",
      "fence A10 D1",
      "fence A9 C20",
      "plant cedar C15",
      "cut C20",
      "creek A1 x",
      "undo A8 A10",
      "undo A9 x",
    )
  )
  expect sitting == before
}

test "an order for several plots is each plot's order in turn" (
  seed: u32,
  job: Job,
  places: List<Place>,
) {
  var together = Session.new(seed), in_turn = Game.new(seed)
  _ = together.run(:work(job, places))
  for place in places {
    _ = in_turn.order(job, place.strip, place.at) catch _ {}
  }

  expect together.state == in_turn
}

test "several years at once are so many single years, in the game and in the news" (
  seed: u32,
  orders: List<Order>,
) {
  var at_once = Session.new(seed, each(Site.all))
  give(edit at_once, orders)
  var one_by_one = copy at_once
  years = each(3, 7, 30)
  while not at_once.is_over() {
    expect at_once.respond("sluice") == one_by_one.respond("sluice")
    lines = at_once.respond("next {years}")
    var stories = List<Text>()
    for _ in 0..years {
      if one_by_one.is_over() { break }
      stories.append(news_in(one_by_one.respond("next")))
    }

    expect at_once == one_by_one
    expect news_in(lines) == stories
    expect lines.starts_with(one_by_one.profiles([0, 1, 2]))
  }
}

test "each view shows the strips asked for, as they stand after this year's orders" {
  var sitting = Session.new(1)
  for _ in 0..12 { _ = play_a_year(edit sitting) }

  _ = type_in(edit sitting, ["cut ABC1-6", "fence ABC13"])
  state = sitting.state
  prompt: List<Text> = [news.status(state)]
  for index, name in ["A", "B", "C"] {
    drawn = profile.draw(state.coast.strips[index], index, state.coast.sea)
    expect sitting.respond("look {name}") == [""] + drawn + [""] + prompt
    expect sitting.respond("survey {name}") == survey.of_strip(state, index) + prompt
  }

  expect sitting.respond("storm") == survey.forecast(state) + prompt
  expect sitting.respond("rules") == [manual.rules()] + prompt
  expect sitting.respond("help") == [manual.help()] + prompt
}

test "a game ends with the shore as each year left it, and then the verdict" {
  var sitting = Session.new(1), state = Game.new(1)
  var shores: List<shore.Shore> = [state.coast]
  while state.ending() is none {
    _ = state.advance()
    shores.push(state.coast)
  }

  last_words = chronicle.draw(shores) + ["", news.verdict(state, :abandoned)]
  expect sitting.respond("next 30").last_items(last_words.size) == last_words
}

expect answer(["cut A1 A5 B8"]) == "Cut A1 A5 B8, for 17 loads of wood."

test "the opening draws all three strips" {
  titles = Session.new(1).opening().filter(line => line.starts_with("Strip"))
  expect titles.map(title => title.first_bytes(7)) == ["Strip A", "Strip B", "Strip C"]
}

test "the opening names its coast, and gives advice that suits it" {
  (site, title, advice) = each(
    (
      Site.delta,
      "(seed 1, delta)",
      "Storms have stripped this delta bare, but its river is thick with mud.",
    ),
    (
      Site.ponds,
      "(seed 1, ponds)",
      "The forest was cleared for fish ponds, and their bank holds in the tide.",
    ),
    (
      Site.dam,
      "(seed 1, dam)",
      "A dam holds back most of the river's mud. Type sluice to let some through.",
    ),
  )
  lines = Session.new(1, site).opening().join("\n").lines().map(line => "{line}")
  expect lines[0] == "WALKING THE MANGROVES SEAWARD {title}"
  expect lines.last_items(5) == [
    "tides that they need. Follow them with drier species, and walk the wet ones out.",
    "",
    "{advice}",
    "The village is on the left. Type help for the commands, and rules for the rest.",
    "[Year 1 of 30 | labor 12 | wood 0 | homes 60 | great storm in 9 years]",
  ]
}

test "the bay's opening doesn't name it, and suggests the first orders" {
  lines = Session.new(1, :bay).opening()
  expect lines[0] == "WALKING THE MANGROVES SEAWARD (seed 1)"
  expect lines[lines.size - 2].lines().last_items(3) == [
    "",
    "The village is on the left. To begin, try: plant red C3-5, then fence C8, then",
    "next. Type help for the commands, and rules for how the shore works.",
  ]
}

test "a fence on high ground traps mud only with trees, or while the risen sea covers enough" {
  typed: [Str] = ["fence B1 A1", "cut A2-3", "fence A2-3", "plant cedar A3", "next", "next"]
  expect story(typed, seed: 3).lines().filter(line => line.starts_with("Mud:")) == [
    "Mud: 1356 river + 396 scoured = 449 on A + 438 on B + 352 on C + 513 to sea",
    "Mud: 1472 river + 395 scoured = 484 on A + 420 on B + 391 on C + 572 to sea",
  ]
}
