import ./model
import ./players { each_year }
import ./profile { meters }
import ./samples { shore_after_tides }
import ./survey
import ./typing { after_typing, answer, without_status }

test "a forecast tries the coming great storm on each ward" {
  expect survey.of_storm(Game.new(1)).join("\n") == """
    If year 10's great storm, with 1.65 m waves, met today's shore:
      Ward A: 0.50 m waves, 2 of 20 homes at risk
      Ward B: 0.77 m waves, 7 of 20 homes at risk
      Ward C: 0.81 m waves, 7 of 20 homes at risk
    Homes stand waves up to 0.40 m. The sea will be higher by then.
    """
}

test "the forecast counts every home that this year's great storm takes" {
  expect answer(["next 9", "storm"], seed: 64) == """
    If year 10's great storm, with 1.65 m waves, came after the leanest river:
      Ward A: 0.47 m waves, 2 of 20 homes at risk
      Ward B: 0.77 m waves, 7 of 18 homes at risk
      Ward C: 0.79 m waves, 7 of 17 homes at risk
    Homes stand waves up to 0.40 m. This allows for the year's sea and mud.
    """
  expect answer(["next 9", "storm", "next"], seed: 64).contains("Only 39 of 60 homes stand.")
}

test "the forecast allows for this year's orders at the dam" {
  typed: [Str] = ["next 9", "fence A11", "plant apple A11", "storm"]
  expect answer(typed, seed: 2, coast: :dam) == """
    If year 10's great storm, with 1.65 m waves, came after the leanest river:
      Ward A: 0.39 m waves, 0 of 20 homes at risk
      Ward B: 0.83 m waves, 8 of 18 homes at risk
      Ward C: 0.69 m waves, 5 of 19 homes at risk
    Homes stand waves up to 0.40 m. This allows for the year's sea and mud.
    """
}

test "a sluice lowers the waves in this year's forecast, but not in the survey" {
  var sitting = after_typing(["next 9"], seed: 99, coast: :dam)
  surveyed = without_status(sitting.respond("survey C"))
  expect sitting.respond("storm")[1..4] == [
    "  Ward A: 0.45 m waves, 1 of 20 homes at risk",
    "  Ward B: 0.83 m waves, 8 of 13 homes at risk",
    "  Ward C: 0.80 m waves, 7 of 14 homes at risk",
  ]

  _ = sitting.respond("sluice")
  expect without_status(sitting.respond("survey C")) == surveyed
  expect sitting.respond("storm")[1..4] == [
    "  Ward A: 0.44 m waves, 1 of 20 homes at risk",
    "  Ward B: 0.83 m waves, 8 of 13 homes at risk",
    "  Ward C: 0.79 m waves, 7 of 14 homes at risk",
  ]
}

test "a forecast is of today's shore, or in the storm's year of what the leanest river leaves" {
  each_year(u32(each(0..3)), state => {
    (year, height, surge) = model.coming_storm(state.years_passed)
    lines = survey.of_storm(state)
    opening = "If year {year}'s great storm, with {meters(height)} m waves,"
    var shore = copy state.shore
    if year == state.years_passed + 1 {
      expect lines[0] == "{opening} came after the leanest river:"
      expect lines[4] == "Homes stand waves up to 0.40 m. This allows for the year's sea and mud."
      shore = shore_after_tides(state, 1100)
    } else {
      expect lines[0] == "{opening} met today's shore:"
      expect lines[4] == "Homes stand waves up to 0.40 m. The sea will be higher by then."
    }

    for index, name in ["A", "B", "C"] {
      strip = shore.strips[index]
      wave = model.wave(strip, -1, waves.Swell { height, water: shore.sea + surge, is_surge: true })
      lost = model.toll(wave, strip.homes)
      expect lines[index + 1]
        == "  Ward {name}: {meters(wave.round_up(10))} m waves, {lost} of {strip.homes} homes at risk"
    }
  })
}

test "no great storm takes more homes from a ward than its year's forecast printed" (seed: u32) {
  each_year(seed, state => {
    if state.year() % 10 != 0 { return }
    var later = copy state
    _ = later.advance()
    for index, line in survey.of_storm(state)[1..4] {
      at_risk = line.words().get(5)?.to_int() else panic("no homes are counted")
      expect state.shore.strips[index].homes - later.shore.strips[index].homes <= at_risk
    }
  })
}
