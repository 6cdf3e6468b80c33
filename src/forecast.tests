import ./typing { after_typing, answer, without_status }

test "the forecast counts every home that this year's great storm takes" {
  expect answer(["next 9", "storm"], seed: 64) == """
    If year 10's great storm, with 1.65 m waves, came after the leanest river:
      Ward A: 0.47 m waves, 2 of 20 homes at risk
      Ward B: 0.77 m waves, 7 of 18 homes at risk
      Ward C: 0.79 m waves, 7 of 17 homes at risk
    Homes stand waves up to 0.40 m. This allows for the year's sea and mud.
    """
  expect answer(["next 9", "storm", "next"], seed: 64).contains("Only 39 of 60 homes stand.")
}

test "the forecast allows for this year's orders at the dam" {
  typed: [Str] = ["next 9", "fence A11", "plant apple A11", "storm"]
  expect answer(typed, seed: 2, coast: :dam) == """
    If year 10's great storm, with 1.65 m waves, came after the leanest river:
      Ward A: 0.39 m waves, 0 of 20 homes at risk
      Ward B: 0.83 m waves, 8 of 18 homes at risk
      Ward C: 0.69 m waves, 5 of 19 homes at risk
    Homes stand waves up to 0.40 m. This allows for the year's sea and mud.
    """
}

test "a sluice lowers the waves in this year's forecast, but not in the survey" {
  var sitting = after_typing(["next 9"], seed: 99, coast: :dam)
  surveyed = without_status(sitting.respond("survey C"))
  expect sitting.respond("storm")[1..4] == [
    "  Ward A: 0.45 m waves, 1 of 20 homes at risk",
    "  Ward B: 0.83 m waves, 8 of 13 homes at risk",
    "  Ward C: 0.80 m waves, 7 of 14 homes at risk",
  ]

  _ = sitting.respond("sluice")
  expect without_status(sitting.respond("survey C")) == surveyed
  expect sitting.respond("storm")[1..4] == [
    "  Ward A: 0.44 m waves, 1 of 20 homes at risk",
    "  Ward B: 0.83 m waves, 8 of 13 homes at risk",
    "  Ward C: 0.79 m waves, 7 of 14 homes at risk",
  ]
}
