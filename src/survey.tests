test "a survey lists what's on each plot" {
  var state = Game.new(1)
  _ = state.order(:fence, 1, 7)
  _ = state.order(:plant(:red), 1, 6)
  _ = state.order(:creek, 1, 7)
  lines = of_strip(state, 1)
  expect lines.size == 21
  expect lines[5..10].join("\n") == """
    B5     0.30  48%* a      calm   0.77
    B6     0.44  28%  rc     calm   0.89   red 12y, 5 wood
    B7     0.19  40%  ar     calm   0.99   red seedlings
    B8     0.15  42%  ar     calm   1.07   apple 12y, 3 wood, fence 4y, creek
    B9     0.09  45%  a      rough  1.17   creek
    """
}

test "a forecast tries the coming great storm on each ward" {
  expect forecast(Game.new(1)).join("\n") == """
    If year 10's great storm, with 1.65 m waves, met today's shore:
      Ward A: 0.49 m waves, 2 of 20 homes at risk
      Ward B: 0.77 m waves, 7 of 20 homes at risk
      Ward C: 0.80 m waves, 7 of 20 homes at risk
    Homes stand waves up to 0.40 m. The sea will be higher by then.
    """
}
