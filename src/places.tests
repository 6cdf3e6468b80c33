test "plots are named in order, with neighbors as one range" {
  numbered: [(StripIndex, Int)] = [(1, 3), (0, 8), (0, 7), (0, 9), (0, 20)]
  expect name_places(numbered.map(((strip, number)) => Place { strip, at: number - 1 }))
    == "A7-9 A20 B3"
}
