import ./coasts { Coast }
import ./forest { Event }
import ./model
import ./players { Style, give_orders, play }
import ./session { Session, game_of, give }
import ./storms { Landfall }
import ./typing { after_typing, news_in, story }
import ./waves { Swell }

test "a year's news has the mud, the storm, the forest and the creeks" {
  calm = Landfall { wave: 200, homes_lost: 0, wrecked: [] }
  report = YearReport {
    year: 10,
    sea_rise: 15,
    budget: mud.Budget { river: 1200, scoured: 100, settled: [300, 200, 100], to_sea: 700 },
    storm: Storm {
      swell: Swell { height: 1650, water: 1650, is_surge: true },
      landfalls: [calm, Landfall { wave: 400, homes_lost: 1, wrecked: [10, 11] }, calm],
    },
    events: [
      [Event { at: 0, fate: :drowned }, Event { at: 4, fate: :established }],
      [],
      [Event { at: 2, fate: :drowned }],
    ],
    silted_up: [none, 2, 19],
  }

  expect of_year(report).join("\n") == """
    == Year 10: the sea rose 15 mm ==
    Mud: 1200 river + 100 scoured = 300 on A + 200 on B + 100 on C + 700 to sea
    THE GREAT STORM comes in with 1.65 m waves.
      Ward A: 0.20 m waves, no homes lost
      Ward B: 0.40 m waves, 1 home LOST
      Ward C: 0.20 m waves, no homes lost
      Fences or young trees torn out: B11-12
    Seedlings took root: A5
    Trees drowned: A1 C3
    Creeks silted up: B3 C20
    """
}

expect status(Game.new(1))
  == "[Year 1 of 30 | labor 12 | wood 0 | homes 60 | great storm in 9 years]"

test "the status line follows the purse and counts down to each great storm" {
  var state = Game.new(1), dues = List<Text>()
  while state.ending() is none {
    give_orders(edit state, Style {})
    (start, some(due)) = status(state).cut_text(" | great storm ") else panic("no storm")
    means = "labor {state.purse.labor} | wood {state.purse.wood} | homes {state.shore.homes()}"
    expect start == "[Year {dues.size + 1} of 30 | {means}"
    dues.push(due)
    _ = state.advance()
  }

  decade = List.filled_by(8, passed => "in {9 - passed} years]") + ["next year]", "THIS YEAR]"]
  expect dues == decade + decade + decade
}

fn last_words(seed: u32, style: Style) -> Text {
  state = play(seed, style)
  verdict(state, state.ending() else panic("the game isn't over"))
}

test "each ending has its own verdict" {
  expect last_words(0, Style {}) == "The sea rose 0.53 m, and 56 of 60 homes still stand. You win."
  expect last_words(3, Style {})
    == "The sea rose 0.53 m, and not one home was lost. You win, and perfectly."
  expect last_words(1, Style { plants: false })
    == "Only 35 of 60 homes stand. In year 10 the village moves inland. You lose."
}

test "a storm in any other year is a lesser one" {
  calm = Landfall { wave: 200, homes_lost: 0, wrecked: [] }
  storm = Storm {
    swell: Swell { height: 1100, water: 1400, is_surge: true },
    landfalls: [Landfall { wave: 510, homes_lost: 2, wrecked: [] }, calm, calm],
  }

  expect storm_lines(storm, each(9, 11, 15)) == [
    "A STORM comes in with 1.10 m waves.",
    "  Ward A: 0.51 m waves, 2 homes LOST",
    "  Ward B: 0.20 m waves, no homes lost",
    "  Ward C: 0.20 m waves, no homes lost",
  ]
}

test "a wave that takes a home isn't shown as one that homes stand" {
  expect ward_line(0, 401, "1 home LOST") == "  Ward A: 0.41 m waves, 1 home LOST"
}

test "any wave, as it's shown, accounts for the homes that it takes" {
  for wave in 0..=5000 {
    shown = model.read_height(ward_line(0, wave, "").words().list()[2])
    expect (shown - wave).abs() < 10
    expect model.toll(shown, 20) == storms.homes_taken(wave, 20)
  }
}

test "the mud line gives each strip what settled on its own ground" (seed: u32) {
  var sitting = after_typing(["fence B9 C8 C11"], seed, each(Coast.all))
  for _ in 0..5 {
    before = game_of(sitting).shore
    line = sitting.respond("next").first_where(line => line.starts_with("Mud:")) else ""
    after = game_of(sitting).shore
    lifted = before.strips.map(strip => model.scoured(strip, after.sea))
    settled = List.filled_by(
      3,
      index => model.volume(after.strips[index])
        - model.volume(before.strips[index])
        + lifted[index],
    )
    river = line.words().get(1)?.to_int() else panic("no mud line")
    to_sea = river + lifted.sum() - settled.sum()
    shares = "{settled[0]} on A + {settled[1]} on B + {settled[2]} on C + {to_sea} to sea"
    expect line == "Mud: {river} river + {lifted.sum()} scoured = {shares}"
  }
}

test "the news ends with the creeks that silted up, even those dug this year" {
  typed: [Str] = ["next 2", "creek B3", "plant red B3", "creek C20", "next", "creek B3", "next 3"]
  expect story(typed[..5], coast: :ponds).lines().last_items(2)
    == ["Seedlings took root: B3", "Creeks silted up: B3 C20"]
  expect story(typed, coast: :ponds).lines().last() == "Creeks silted up: B3"
}

test "each year's news ends by naming just the plots that lost their creek" (
  seed: u32,
  dug: [Place?; 8],
) {
  var sitting = Session.new(seed, each(Coast.all))
  while not sitting.is_over() {
    if dug[game_of(sitting).years_passed % 8] is some(place) {
      give(edit sitting, [(:creek, place)])
    }

    give_orders(edit game_of(edit sitting), Style {})
    start = game_of(sitting).shore
    lines = news_in(sitting.respond("next"))

    var lost = List<Place>()
    for strip, end in game_of(sitting).shore.strips {
      for at, plot in end.plots {
        if start.strips[strip].plots[at].has_creek and not plot.has_creek {
          lost.push(Place { strip, at })
        }
      }
    }

    // In a game's last year, a blank line parts the news from the history.
    told = lines[..lines.find_where(line => line.is_empty()) else lines.size]
    expect told.count(line => line.starts_with("Creeks")) == min(lost.size, 1)
    if not lost.is_empty() {
      expect told.last() == "Creeks silted up: {name_places(lost)}"
    }
  }
}
