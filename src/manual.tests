test "the rules give each species' numbers" {
  expect rules().lines()[..4] == [
    "species underwater  grown in    slows waves mud grip    wood",
    "apple   40-60%      4 years     8%          50          3",
    "red     24-44%      6 years     14%         70          5",
    "cedar   6-28%       8 years     11%         40          9",
  ]
}

test "the help gives each job's price" {
  expect help().lines()[..3].map(line => line.cut_last(':').1 else "")
    == [" 2 days of labor a plot.", " 3 days.", " a day for 3 plots."]
}
