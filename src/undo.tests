// Plain `undo` first, and then `undo` with plots: by example, and against the year played again.
import random
import ./coasts { Coast }
import ./game { Game }
import ./news
import ./places { Place, name_places }
import ./players { likely_line, turns }
import ./session { Order, Session, game_of, give }
import ./typing { after_typing, answer, exchange, news_in, play_a_year, type_in, warnings_in }
import ./works { Job }

test "undo takes back this year's orders, and no earlier ones" {
  var sitting = after_typing(["fence A9", "next"])
  before = game_of(sitting)
  _ = type_in(edit sitting, ["cut A1-3", "creek B1", "undo", "undo"])
  expect game_of(sitting).shore == before.shore and game_of(sitting).purse == before.purse
  expect game_of(sitting).shore.strips[0].plots[8].has_fence()
}

test "undo after several years at once goes back only to the last" {
  var sitting = after_typing(["fence A9", "next 3"])
  before = copy sitting
  _ = type_in(edit sitting, ["cut A1-3", "undo"])
  expect sitting == before and game_of(sitting).year() == 4
}

test "orders that are undone leave no trace, in any year" (seed: u32, regretted: List<Order>) {
  set_time_limit(120s)  // Each of up to thousands of orders tries every river on every seedling.
  var steady = Session.new(seed), fickle = Session.new(seed)
  while not steady.is_over() {
    _ = type_in(edit fickle, ["cut ABC1-20", "creek B1", "fence ABC6"])
    give(edit fickle, regretted)
    _ = fickle.respond("undo")
    expect fickle == steady

    expect play_a_year(edit fickle) == play_a_year(edit steady)
  }
}

test "on every coast, undo takes back any mix of orders, sluices and plots taken back" (seed: u32) {
  var sitting = Session.new(seed, each(Coast.all)), rng = random.new(seed)
  _ = sitting.respond("next {1 + rng.below(5)}")
  before = copy sitting
  for turn in 0..turns {
    _ = sitting.respond(likely_line(game_of(sitting), turn, edit rng))
  }

  _ = sitting.respond("undo")
  expect sitting == before
}

test "undo takes back the plots that it can, lists the rest, and leaves them free for new orders" {
  var sitting = after_typing(["plant red C3-5", "fence C8"])
  expect exchange(edit sitting, "undo C4-6")
    == (
      """
        Took back this year's work on C4-5.
        Not C6: nothing planted, fenced or cut there this year.
        """,
      7,
      0,
    )
  expect exchange(edit sitting, "plant red C5") == ("Planted red on C5, for 2 days.", 5, 0)
  expect news_in(sitting.respond("next"))[1..3] == [
    "Mud: 1208 river + 384 scoured = 379 on A + 348 on B + 397 on C + 468 to sea",
    "Seedlings took root: C3 C5",
  ]
}

test "all of a plot's work goes at once, and plain undo still takes back the rest" {
  var sitting = after_typing(["cut A1-2", "plant cedar A1", "fence A1"])
  expect exchange(edit sitting, "undo A1") == ("Took back this year's work on A1.", 12, 9)
  expect sitting == after_typing(["cut A2"])
  expect exchange(edit sitting, "undo A1")
    == ("Not A1: nothing planted, fenced or cut there this year.", 12, 9)
  expect exchange(edit sitting, "undo") == ("This year's orders are taken back.", 12, 0)
  expect sitting == Session.new(1)
  expect exchange(edit sitting, "undo A2")
    == ("Not A2: nothing planted, fenced or cut there this year.", 12, 0)
}

test "last year's fence can't be taken back, but its renewal can" {
  var sitting = after_typing(["fence BC9", "next"])
  expect exchange(edit sitting, "undo C9")
    == ("Not C9: nothing planted, fenced or cut there this year.", 12, 0)
  _ = sitting.respond("fence BC9")
  expect exchange(edit sitting, "undo C9") == ("Took back this year's work on C9.", 9, 0)
  expect sitting == after_typing(["fence BC9", "next", "fence B9"])
}

test "taking back work that labor paid for frees the wood that later work took" {
  var sitting = after_typing(["cut A1", "plant red C3-5", "fence C8 B9 A12"])
  expect exchange(edit sitting, "undo C3") == ("Took back this year's work on C3.", 0, 8)
  expect exchange(edit sitting, "undo C4") == ("Took back this year's work on C4.", 1, 9)
  expect exchange(edit sitting, "undo C5") == ("Took back this year's work on C5.", 3, 9)
}

test "seedlings that were planted and cut count as work, but a refused order or a creek doesn't" {
  var sitting = after_typing(["plant cedar C5", "plant red C4", "cut C4", "creek B3"])
  expect exchange(edit sitting, "undo B3 C5 C4")
    == (
      """
        Took back this year's work on C4.
        Not B3 C5: nothing planted, fenced or cut there this year.
        """,
      6,
      0,
    )
  _ = sitting.respond("plant red C4")
  expect exchange(edit sitting, "undo C4") == ("Took back this year's work on C4.", 6, 0)
  expect sitting == after_typing(["creek B3"])
}

test "undo takes plots on several strips" {
  expect answer(["plant red C3-5", "undo ABC5"]) == """
    Took back this year's work on C5.
    Not A5 B5: nothing planted, fenced or cut there this year.
    """
}

test "a sluice stands when plots are taken back" {
  var sitting = after_typing(["next", "sluice", "fence A12", "plant red C3"], coast: :dam)
  expect exchange(edit sitting, "undo C3 A12") == ("Took back this year's work on A12 C3.", 8, 0)
  expect sitting.respond("next").has("Dam: 1268 came down, 768 went on, and it now holds 1500.")
}

test "a creek stands when the plot that it was dug to is taken back" {
  var sitting = after_typing(["creek A1", "plant red A1-2"], coast: :ponds)
  expect exchange(edit sitting, "undo A1") == ("Took back this year's work on A1.", 3, 0)
  expect sitting == after_typing(["creek A1", "plant red A2"], coast: :ponds)
  expect sitting.respond("next").has("Seedlings took root: A2")
}

test "an order that was refused stays refused when its price comes back" {
  expect answer(["fence A9-13"]).ends_with("Not A13: not enough labor or wood.")
  expect after_typing(["fence A9-13", "undo A9"]) == after_typing(["fence A10-12"])
}

test "a cut whose wood is spent is refused, unless another plot that's named frees it" {
  var sitting = after_typing(["cut A1", "fence A9-13"])
  expect exchange(edit sitting, "undo A1") == ("Not A1: the wood cut there is already spent.", 0, 6)

  var cut_first = copy sitting
  expect exchange(edit cut_first, "undo A1 A9 A4")
    == (
      """
        Took back this year's work on A1 A9.
        Not A4: nothing planted, fenced or cut there this year.
        """,
      0,
      0,
    )
  expect exchange(edit sitting, "undo A9 A1") == ("Took back this year's work on A1 A9.", 0, 0)
}

test "an undo that refunds a cut's wood takes back the cut too, though it's named first" {
  var sitting = after_typing(["cut A1", "fence A9-15"])
  expect exchange(edit sitting, "undo A1 A9-15")
    == ("Took back this year's work on A1 A9-15.", 12, 0)
  expect sitting == Session.new(1)
}

test "cuts are tried again in the order named, and each refusal comes where its first plot does" {
  var sitting = after_typing(["cut A1-2", "fence A9-14 B9-12"])
  var other = copy sitting
  done = "Took back this year's work on A2 B9-12."
  spent = "Not A1: the wood cut there is already spent."
  idle = "Not C1: nothing planted, fenced or cut there this year."
  expect exchange(edit sitting, "undo A2 A1 C1 B9-12") == ("{done}\n{spent}\n{idle}", 0, 3)
  expect exchange(edit other, "undo A2 C1 A1 B9-12") == ("{done}\n{idle}\n{spent}", 0, 3)
}

test "other trees can pay for what a cut's wood bought" {
  var sitting = after_typing(["cut A1", "fence A9-15", "cut A2"])
  expect exchange(edit sitting, "undo A1-2")
    == ("Took back this year's work on A1.\nNot A2: the wood cut there is already spent.", 0, 0)
  expect sitting == after_typing(["cut A2", "fence A9-15"])
}

test "taking back a fence warns of the seedlings that it sheltered, after the refused plots" {
  var sitting = after_typing(["fence A14", "plant apple A12"])
  expect exchange(edit sitting, "undo A14-15").0 == """
    Took back this year's work on A14.
    Not A15: nothing planted, fenced or cut there this year.
    Waves will wash out A12, unless you fence there or farther out.
    """
  expect sitting.respond("next").has("Seedlings washed out by everyday waves: A12")
}

test "seedlings that are taken back with their fence aren't warned of" {
  expect answer(["fence A14", "plant apple A12", "undo A14 A12"])
    == "Took back this year's work on A12 A14."
}

// Something that was done this year, and not refused.
type Deed = job(Job, Place) | sluice

fn carry_out(edit state: Game, deed: Deed) -> Bool {
  {
    match deed {
      :job(job, place) => _ = state.order(job, place.strip, place.at)
      :sluice => _ = state.open_sluice()
    }
  } catch _ {
    return false
  }

  true
}

// The year played again with only these deeds, or none if they can't all be paid for. Old trees are
// cut first, so that their wood is there for the rest.
fn replayed(start: Game, deeds: [Deed]) -> Game? {
  var state = start, rest = List<Deed>()
  for deed in deeds {
    if deed is :job(:cut, place) and state.shore.strips[place.strip].plots[place.at].has_roots() {
      _ = state.order(:cut, place.strip, place.at)
    } else {
      rest.push(deed)
    }
  }

  for deed in rest {
    if not carry_out(edit state, deed) { return none }
  }

  state
}

// The plots are few, so that each is worked on again and again.
fn likely_place(edit rng: random.Rng) -> Place {
  Place { strip: rng.below(3), at: [0, 1, 4, 5, 7][rng.below(5)] }
}

test "taking back plots leaves the game as if their orders had never been given" (seed: u32) {
  var sitting = Session.new(seed, each(Coast.all)), rng = random.new(seed)
  jobs = [Job.cut, :cut, :fence, :fence, :creek, :plant(:apple), :plant(:red), :plant(:cedar)]
  for _ in 0..4 {
    start = copy sitting
    var deeds = List<Deed>()
    for _ in 0..6 {
      for _ in 0..8 {
        deed: Deed = if rng.below(8) == 0 {
          :sluice
        } else {
          :job(jobs[rng.below(8)], likely_place(edit rng))
        }

        if carry_out(edit game_of(edit sitting), deed) { deeds.push(deed) }
      }

      var named = List<Place>(), done = List<Place>(), reasons = Map<Place, Text>()
      for _ in 0..3 + rng.below(6) { named.push_unique(likely_place(edit rng)) }
      var tries = copy named
      while not tries.is_empty() {
        place = tries.remove(0)
        kept = deeds.filter(deed => not (deed is :job(job, at) and at == place and job != :creek))
        if kept == deeds {
          reasons[place] = "nothing planted, fenced or cut there this year"
        } else if replayed(start.state, kept) is none {
          if not reasons.has(place) { tries.push(place) }
          reasons[place] = "the wood cut there is already spent"
        } else {
          done.push(place)
          deeds = kept
        }
      }

      var refused = Map<Text, List<Place>>()
      for place, reason in reasons {
        if not done.has(place) { refused.get_or_insert(reason, []).push(place) }
      }

      var expected = refused.map((reason, plots) => "Not {name_places(plots)}: {reason}.")
      if not done.is_empty() {
        expected.insert(0, "Took back this year's work on {name_places(done)}.")
      }

      lines = sitting.respond("undo " + named.map(place => name_places([place])).join(" "))
      expect lines == expected + warnings_in(lines) + [news.status(game_of(sitting))]
      expect game_of(sitting) == replayed(start.state, deeds)
    }

    var undone = copy sitting
    _ = undone.respond("undo")
    expect undone == start
    _ = sitting.respond("next")
  }
}
