import ./samples { flat_shore, grown }
import ./shore { Stand }

test "each year gets a line" {
  var later = flat_shore(0)
  later.sea = 300
  later.strips[0].plots[0].stand = grown(:cedar)
  later.strips[0].plots[1].stand = Stand { species: :red, age: 1 }
  later.strips[1].plots[2].stand = Stand { ..grown(:apple), stress: 1 }
  later.strips[2].plots[19].fence_years = 1
  later.strips[2].homes = 11
  expect draw([flat_shore(0), later])[..3] == [
    "year  strip A               strip B               strip C               homes",
    "   0  ....................  ....................  ....................     60",
    "   1  Cr~~~~~~~~~~~~~~~~~~  ~~!~~~~~~~~~~~~~~~~~  ~~~~~~~~~~~~~~~~~~~#     51",
  ]
}

test "a pond that's too wet for trees is drawn as water" {
  var shore = flat_shore(0)
  shore.strips[0].plots[2].ground = 110
  shore.strips[1].plots[2].ground = 100
  expect draw([shore])[1].starts_with("   0  ~~..................  ....................")
}
