// What the game says when a job is done or refused.
import ./places { Place, name_places }
import ./session { game_of }
import ./typing { after_typing, answer }

expect answer(["fence A9-10"]) == "Fenced A9-10, for 6 days."
expect answer(["creek B3"]) == "Opened a creek to B3, for 6 days."
expect answer(["cut A1 A4"]) == "Cut A1, for 9 loads of wood.\nNot A4: nothing grows there."
expect answer(["fence C8", "plant red C3-5"]) == "Planted red on C3-5, for 6 days."
expect answer(["cut A1 A5 B8"]) == "Cut A1 A5 B8, for 17 loads of wood."

test "an order does the plots that it can, and says why not the rest" {
  expect answer(["plant apple C6-14"]).contains("Not C13-14: too wet for that species.")
  expect answer(["plant apple A9-16"]) == """
    Planted apple on A10-15, for 12 days.
    Not A9: too dry for that species.
    Not A16: not enough labor or wood.
    Waves will wash out A10-15, unless you fence there or farther out.
    """
}

test "a creek that's named from the sea inward costs a day for three plots" {
  expect answer(["creek B20-9"]).lines()[0] == "Opened a creek to B9, for 4 days."
}

test "a creek that's too dear is dug to the innermost named plot that can be paid for" {
  expect answer(["fence A9-11", each("creek B1-20", "creek B20-1")]) == """
    Opened a creek to B12, for 3 days.
    Not B1-11: not enough labor or wood.
    Not B13-20: the creek already reaches there.
    """
}

test "however its plots are named, a creek costs a day for three of those dug" (
  first: Place,
  others: List<Place>,
) {
  var sitting = after_typing(["cut ABC1-20"])  // This wood pays for any creek.
  before = game_of(sitting).purse
  named = [first] + others
  _ = sitting.respond("creek " + named.map(place => name_places([place])).join(" "))

  var price = 0
  for index, strip in game_of(sitting).shore.strips {
    head = named.filter(place => place.strip == index).min_by(place => place.at)?.at else 20
    expect strip.plots.map(plot => plot.has_creek) == List.filled_by(20, at => at >= head)
    price += (20 - head).ceil_div(3)
  }

  after = game_of(sitting).purse
  expect after.labor + after.wood == before.labor + before.wood - price
}
