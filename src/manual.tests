import ./session { Session }

test "the rules give each species' numbers" {
  expect rules().lines()[..4] == [
    "species underwater  grown in    slows waves mud grip    wood",
    "apple   40-60%      4 years     8%          50          3",
    "red     24-44%      6 years     14%         70          5",
    "cedar   6-28%       8 years     11%         40          9",
  ]
}

test "the help gives each job's price" {
  expect help().lines()[..3].map(line => line.cut_last(':').1 else "")
    == [" 2 days of labor a plot.", " 3 days.", " a day for 3 plots."]
}

test "the help lists sluice" {
  expect help().lines()[4]
    == "sluice          Let 500 units of mud through the dam, if there is one: 4 days."
}

test "the help lists both kinds of undo" {
  expect help().lines()[5..7] == [
    "undo            Take back this year's orders.",
    "undo C5         Take back this year's planting, fencing and cutting on a plot.",
  ]
}

test "the rules explain each coast, its river, the dam and how to choose" {
  for coast in Coast.all {
    expect rules().lines().any(line => line.starts_with("{coast.name}  "))
  }

  expect rules()
    .words()
    .list()
    .join(" ")
    .contains(
      each(
        "--coast NAME",
        "old forest. Its river brings 1,100 to 1,500 a year.",
        "30 cm lower than the bay. Its river brings 3,500 to 3,900.",
        "on plot 8. Its river brings 400 to 800.",
        "holds back 1,000 units a year, so only 100 to 500 go on.",
        "costs 4 days, and sends 500 units",
      )
    )
}

fn rules_say(words: Str) -> Bool { rules().replace("\n", " ").contains(words) }

expect rules_say("no grip on mud where the tide alone covers under 24% of the time")
expect rules_say("Storm waves over 1.20 m tear out fences and trees under three years old.")
expect rules_say("creeks silt up every third year")

const help_page: [u8] = embed "expected/help.txt"
const rules_page: [u8] = embed "expected/rules.txt"

test "the help and the rules are word for word as recorded" {
  expect help_page.utf8() == "{help()}\n"
  expect rules_page.utf8() == "{rules()}\n"
}

test "the opening names its coast, and gives advice that suits it" {
  (coast, title, advice) = each(
    (
      Coast.delta,
      "(seed 1, delta)",
      "Storms have stripped this delta bare, but its river is thick with mud.",
    ),
    (
      Coast.ponds,
      "(seed 1, ponds)",
      "The forest was cleared for fish ponds, and their bank holds in the tide.",
    ),
    (
      Coast.dam,
      "(seed 1, dam)",
      "A dam holds back most of the river's mud. Type sluice to let some through.",
    ),
  )
  lines = Session.new(1, coast).opening().join("\n").lines().map(line => "{line}")
  expect lines[0] == "WALKING THE MANGROVES SEAWARD {title}"
  expect lines.last_items(5) == [
    "tides that they need. Follow them with drier species, and walk the wet ones out.",
    "",
    "{advice}",
    "The village is on the left. Type help for the commands, and rules for the rest.",
    "[Year 1 of 30 | labor 12 | wood 0 | homes 60 | great storm in 9 years]",
  ]
}

test "the bay's opening doesn't name it, and suggests the first orders" {
  lines = Session.new(1, :bay).opening()
  expect lines[0] == "WALKING THE MANGROVES SEAWARD (seed 1)"
  expect lines[lines.size - 2].lines().last_items(3) == [
    "",
    "The village is on the left. To begin, try: plant red C3-5, then fence C8, then",
    "next. Type help for the commands, and rules for how the shore works.",
  ]
}

test "the opening's advice works on any shore" (seed: u32) {
  var sitting = Session.new(seed)
  expect sitting.respond("plant red C3-5")[0] == "Planted red on C3-5, for 6 days."
  expect sitting.respond("fence C8")[0] == "Fenced C8, for 3 days."
  expect sitting.respond("next").has("Seedlings took root: C3-5")
}
