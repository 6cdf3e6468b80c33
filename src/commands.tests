import ./places { name_places }

fn place(strip: StripIndex, number: Int) -> Place { Place { strip, at: number - 1 } }

expect parse("  ") is none
expect parse("Plant RED a7") == :work(:plant(:red), [place(0, 7)])
expect parse("p c B2-1, b1") == :work(:plant(:cedar), [place(1, 2), place(1, 1)])

expect parse("fence AC19-20")
  == :work(:fence, [place(0, 19), place(2, 19), place(0, 20), place(2, 20)])

expect parse("creek B9 A5 B3 C1 A7")
  == :work(:creek, [place(1, 3), place(0, 5), place(1, 9), place(2, 1), place(0, 7)])

expect parse("undo c5") == :take_back([place(2, 5)])
expect parse("Undo A8-7, b3 a7") == :take_back([place(0, 8), place(0, 7), place(1, 3)])

expect parse("next") == :next(1)
expect parse("n 30") == :next(30)
expect parse("look") == :look([0, 1, 2])
expect parse("look c a") == :look([2, 0])

test "each command is known by its word, and by any short form" {
  expect parse(each("fence", "f") + " a1") == :work(:fence, [place(0, 1)])
  expect parse("plant " + each("apple", "a") + " a1") == :work(:plant(:apple), [place(0, 1)])
  expect parse("creek a1") == :work(:creek, [place(0, 1)])
  expect parse(each("survey", "s") + " b") == :survey([1])
  expect parse("l b") == :look([1]) and parse("next 1") == :next(1)
  expect parse("storm") == :storm and parse("history") == :history and parse("undo") == :undo
  expect parse("rules") == :rules and parse(each("help", "?")) == :help and parse("quit") == :quit
  expect parse(each("sluice", "Sluice,")) == :sluice
  expect parse(" Undo , ") == :undo and parse("quit\t") == :quit
}

test "each mistake gets its own advice" {
  expect parse("dance") fails :unknown_command
  expect parse(each("plant", "plant oak a1", "plant a1")) fails :no_species
  expect parse(
    "cut " + each(
      "",
      "a",
      "7",
      "d1",
      "a0",
      "a21",
      "a1-",
      "a-1",
      "a1-2-3",
      "é1",
      "aé",
      "a99999999999999999999",
    )
  ) fails :bad_plots
  expect parse(each("look d", "look a1")) fails :bad_strips
  expect parse("next " + each("0", "31", "-1", "x", "1 2")) fails :bad_years
  expect parse(each("UNDO,2", "undo undo", "undo c5 please")) fails :bad_plots
  expect parse(each("quit b", "Quit the game")) fails :quit_not_alone
  expect parse(each("sluice 2", "SLUICE,now", "sluice a1")) fails :sluice_not_alone
}

test "plots read back as they're written" (first: Place, others: List<Place>) {
  var places = copy others
  places.push(first)
  unique = Set.of(places)
  :work(:cut, read) = parse("cut {name_places(unique.keys())}") else panic("not a cut")
  expect Set.of(read) == unique
}

test "no text makes the parser panic" (text: Text) {
  _ = parse(each("", "plant ", "plant a ", "cut a", "undo ", "next ", "look ") + text) catch _ {}
}
