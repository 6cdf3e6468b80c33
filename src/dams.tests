import ./coasts { Coast }
import ./session { Session, game_of }
import ./typing { after_typing, news_in, story }

test "the dam holds back 1,000 units a year, and says so before the mud line" {
  expect story(["next 3"], seed: 2, coast: :dam) == """
    == Year 1: the sea rose 10 mm ==
    Dam: 1318 came down, 318 went on, and it now holds 1000.
    Mud: 318 river + 399 scoured = 171 on A + 158 on B + 138 on C + 250 to sea
    == Year 2: the sea rose 11 mm ==
    Dam: 1127 came down, 127 went on, and it now holds 2000.
    Mud: 127 river + 398 scoured = 129 on A + 122 on B + 106 on C + 168 to sea
    The forest seeded itself: A7
    == Year 3: the sea rose 11 mm ==
    Dam: 1143 came down, 143 went on, and it now holds 3000.
    Mud: 143 river + 401 scoured = 135 on A + 124 on B + 108 on C + 177 to sea
    """
}

test "a sluice sends on mud from earlier years, with this year's river only" {
  expect story(["sluice", "next", "sluice", "sluice", "sluice", "next 2"], coast: :dam) == """
    The dam holds no mud.
    == Year 1: the sea rose 10 mm ==
    Dam: 1208 came down, 208 went on, and it now holds 1000.
    Mud: 208 river + 401 scoured = 146 on A + 131 on B + 116 on C + 216 to sea
    Opened the sluice for 500 units, for 4 days. The dam holds 500.
    Opened the sluice for 500 units, for 4 days. The dam holds 0.
    The dam holds no mud.
    == Year 2: the sea rose 11 mm ==
    Dam: 1268 came down, 1268 went on, and it now holds 1000.
    Mud: 1268 river + 404 scoured = 423 on A + 394 on B + 352 on C + 503 to sea
    The forest seeded itself: A4 A7
    Trees are drying out: B8
    == Year 3: the sea rose 11 mm ==
    Dam: 1202 came down, 202 went on, and it now holds 2000.
    Mud: 202 river + 394 scoured = 142 on A + 123 on B + 114 on C + 217 to sea
    Trees are drowning: A4
    Trees are drying out: B8
    """
}

test "a sluice warns of the dangers that it makes surer, and undo takes it back, mud and all" {
  typed: [Str] = ["next", "plant red B7", "sluice", "sluice", "undo", "sluice", "next"]
  expect story(typed, coast: :dam).lines()[3..].join("\n") == """
    Planted red on B7, for 2 days.
    Opened the sluice for 500 units, for 4 days. The dam holds 500.
    Seedlings may be too wet on B7 by the year's end.
    Opened the sluice for 500 units, for 4 days. The dam holds 0.
    Seedlings will be too wet on B7 by the year's end.
    This year's orders are taken back.
    Opened the sluice for 500 units, for 4 days. The dam holds 500.
    == Year 2: the sea rose 11 mm ==
    Dam: 1268 came down, 768 went on, and it now holds 1500.
    Mud: 768 river + 404 scoured = 291 on A + 273 on B + 245 on C + 363 to sea
    The forest seeded itself: A4 A7
    Trees are drying out: B8
    """
}

test "a sluice is paid for from labor and then wood" {
  var sitting = after_typing(["next 3"], seed: 2, coast: :dam)
  steps: [(Str, Str, Int, Int)] = [
    ("sluice 2", "Type sluice by itself. It lets 500 units through, for 4 days.", 12, 0),
    ("sluice", "Opened the sluice for 500 units, for 4 days. The dam holds 2500.", 8, 0),
    ("sluice", "Opened the sluice for 500 units, for 4 days. The dam holds 2000.", 4, 0),
    ("fence C8", "Fenced C8, for 3 days.", 1, 0),
    ("sluice", "Not enough labor or wood to open the sluice.", 1, 0),
    ("cut A1", "Cut A1, for 9 loads of wood.", 1, 9),
    ("sluice", "Opened the sluice for 500 units, for 4 days. The dam holds 1500.", 0, 6),
  ]

  for (line, said, labor, wood) in steps {
    status = "[Year 4 of 30 | labor {labor} | wood {wood} | homes 60 | great storm in 6 years]"
    expect sitting.respond(line) == ["{said}", status]
  }

  expect news_in(sitting.respond("next"))[1..3] == [
    "Dam: 1490 came down, 1990 went on, and it now holds 2500.",
    "Mud: 1990 river + 388 scoured = 565 on A + 526 on B + 596 on C + 691 to sea",
  ]
}

test "a sluice is refused for the first reason that applies, and changes nothing" {
  coast = each(Coast.all)
  var sitting = Session.new(1, coast)
  if each(false, true) {
    _ = sitting.respond("fence ABC1-20")
    expect game_of(sitting).purse.labor == 0
  }

  before = copy sitting
  expect sitting.respond("sluice now")[0]
    == "Type sluice by itself. It lets 500 units through, for 4 days."
  expect sitting.respond("sluice")[0]
    == if coast == :dam { "The dam holds no mud." } else { "This coast has no dam." }
  expect sitting == before
}

test "a sluice with any word after it changes nothing" (text: Text) {
  var sitting = after_typing(["next"], coast: :dam)
  before = copy sitting
  _ = sitting.respond("sluice{each(" ", ",", "\t")}x{text}")
  expect sitting == before
}

type DamStep = sluice | undo | next | fence | cut

// This keeps its own books, from nothing but the printed lines.
test "all that has come down to the dam has gone on, or is held, or is sluiced" (
  seed: u32,
  steps: List<DamStep>,
) {
  var sitting = Session.new(seed, :dam), came_down = 0, went_on = 0, sluiced = 0
  for step in [DamStep.next] + steps + [:sluice, :sluice, :next, :next] {
    if sitting.is_over() { break }
    means = game_of(sitting).purse.labor + game_of(sitting).purse.wood
    lines = sitting.respond(match step {
      :fence => "fence B9"
      :cut => "cut ABC1-3"
      :sluice | :undo | :next => step.name
    })

    if step == :undo { sluiced = 0 }
    if step == :sluice and came_down > went_on + sluiced and means >= 4 {
      sluiced += 500
      held = came_down - went_on - sluiced
      expect lines[0] == "Opened the sluice for 500 units, for 4 days. The dam holds {held}."
    }

    if step == :next {
      told = news_in(lines)
      river = told[1].words().get(1)?.to_int() else panic("no dam line")
      passed = river - 1000 + sluiced
      came_down += river
      went_on += passed
      sluiced = 0
      expect told[1]
        == "Dam: {river} came down, {passed} went on, and it now holds {came_down - went_on}."
      expect told[2].starts_with("Mud: {passed} river")
    }

    dam = game_of(sitting).dam else panic("no dam")
    expect dam.sluiced == sluiced and came_down == went_on + dam.held + sluiced
  }
}
