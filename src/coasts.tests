import ./game { Game }
import ./typing { answer, story }

test "each coast starts from what its seed gives the bay" (seed: u32) {
  bay = Game.new(seed)
  delta = Game.new(seed, :delta)
  ponds = Game.new(seed, :ponds)
  dam = Game.new(seed, :dam)
  expect dam.shore == bay.shore and dam.purse == bay.purse and dam.dam?.held == 0
  expect delta.purse == bay.purse and ponds.purse == bay.purse
  expect delta.shore.homes() == 60 and ponds.shore.homes() == 60
  for index, strip in bay.shore.strips {
    for at, plot in strip.plots {
      number = at + 1
      dug = if number <= 7 { -200 } else if number == 8 { 700 } else { 0 }
      expect delta.shore.strips[index].plots[at] == Plot { ground: plot.ground - 300 }
      expect ponds.shore.strips[index].plots[at] == Plot { ground: plot.ground + dug }
    }
  }
}

test "the delta's river lifts a fenced plot fast, and seedlings are warned of it" {
  expect story(["fence A6", "plant apple A4-6", "plant red A3", "next"], coast: :delta) == """
    Fenced A6, for 3 days.
    Planted apple on A4-6, for 6 days.
    Seedlings will be too dry on A6 by the year's end.
    Seedlings will be too wet on A5 by the year's end.
    Planted red on A3, for 2 days.
    Seedlings will be too wet on A3 by the year's end.
    == Year 1: the sea rose 10 mm ==
    Mud: 3608 river + 530 scoured = 1089 on A + 853 on B + 867 on C + 1329 to sea
    Seedlings took root: A4
    Seedlings failed, too wet: A3 A5
    Seedlings failed, too dry: A6
    """
}

test "a delta that's left bare is lost to its first storm" {
  text = answer(["next 30"], seed: 7, coast: :delta)
  expect text.contains("""
    Mud: 3765 river + 472 scoured = 862 on A + 913 on B + 942 on C + 1520 to sea
    A STORM comes in with 1.21 m waves.
    """)
  expect text.ends_with("Only 39 of 60 homes stand. In year 9 the village moves inland. You lose.")
}

test "the ponds can be planted once a creek drains them" {
  expect story(["plant red A1", "creek A1", "plant red A1-2", "next"], coast: :ponds) == """
    Not A1: too wet for that species.
    Opened a creek to A1, for 7 days.
    Planted red on A1-2, for 4 days.
    == Year 1: the sea rose 10 mm ==
    Mud: 508 river + 346 scoured = 161 on A + 189 on B + 192 on C + 312 to sea
    Seedlings took root: A1-2
    """
}
