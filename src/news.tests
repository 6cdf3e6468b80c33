import ./forest { Event }
import ./storms { Landfall }
import ./waves { Swell }

test "a year's news has the mud, the storm and the forest" {
  calm = Landfall { wave: 200, homes_lost: 0, wrecked: [] }
  report = YearReport {
    year: 10,
    sea_rise: 15,
    budget: mud.Budget { river: 1200, scoured: 100, settled: [300, 200, 100], to_sea: 700 },
    storm: Storm {
      swell: Swell { height: 1650, water: 1650, is_surge: true },
      landfalls: [calm, Landfall { wave: 400, homes_lost: 1, wrecked: [10, 11] }, calm],
    },
    events: [
      [Event { at: 0, fate: :drowned }, Event { at: 4, fate: :established }],
      [],
      [Event { at: 2, fate: :drowned }],
    ],
  }

  expect of_year(report).join("\n") == """
    == Year 10: the sea rose 15 mm ==
    Mud: 1200 river + 100 scoured = 300 on A + 200 on B + 100 on C + 700 to sea
    THE GREAT STORM comes in with 1.65 m waves.
      Ward A: 0.20 m waves, no homes lost
      Ward B: 0.40 m waves, 1 home LOST
      Ward C: 0.20 m waves, no homes lost
      Fences or young trees torn out: B11-12
    Seedlings took root: A5
    Trees drowned: A1 C3
    """
}

expect status(Game.new(1))
  == "[Year 1 of 30 | labor 12 | wood 0 | homes 60 | great storm in 9 years]"
