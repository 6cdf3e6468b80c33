# Notes

## Rules that must always hold
These are in the player's words, and hold on all four coasts.

1. Mud that settles in one place is taken from the supply for every other, unit for unit. None
   appears from nowhere and none vanishes, even at the dam, where all that has come down has gone
   on, or is held, or is sluiced for this year.
2. A seedling establishes only where the time underwater is within its species' range.
3. A wave is weakened only by the ground, fences and trees that it crosses, and never grows.
4. I never spend labor or wood that I don't have, and whatever is refused changes nothing.
5. I lose homes only to a storm wave that reaches them. A great storm takes no more from a ward than
   that year's forecast said, unless I give another order.
6. Doing nothing loses the village, as do fences alone on the delta and at the ponds. Careful work
   saves it on over 95% of each coast's seeds.
7. The same seed, coast and orders give the same game. A seed brings the same storms to every coast,
   and no order changes them or what comes down the river.
8. Unless a lesser storm comes or I give a further order, seedlings that I was never warned about
   take root, and a danger that "will" come does come. No warning gives away the river or a lesser
   storm, or changes the game.
9. Taking back a plot changes nothing on any other. Plain `undo` returns to the start of the year
   and no further, whatever I've taken back since.

## Other rules
These are the rules that neither SPEC.md nor README.md gives. The game's `help` and `rules` pages
have the costs and the species' numbers.

### The year
- A year goes in this order: the sea rises, mud settles, any storm strikes, trees grow, fences rot
  and creeks silt up.
- The sea rises 10 mm in the first year and 25 mm in the last.
- A plot gets a point of flooding for each 2 cm that it's below high tide. Higher ground to seaward
  adds a point for each centimeter, unless a creek drains the plot or the tide gives it none.
- Everyday waves lift a millimeter for each 4 cm of their height from a plot with no roots or fence.
  This scour stops 2 m below the first year's mean sea.
- Whether a lone fence has a grip on mud is judged after the year's sea has risen and before mud
  settles. With none, it neither traps mud nor starves the plots behind it.
- After the first five years, three years in ten have a lesser storm.
- A fence halves everyday waves, but takes only 5% off a storm's. Waves over 1.20 m tear out fences
  and trees under three years old.
- Seedlings need everyday waves of 0.25 m or less. The year's news gives them one fate, though they
  may meet several dangers: the storm comes first, and then flooding.
- An established stand outlasts its flooding range by a few years. While it ails it doesn't grow,
  and it recovers by one year for each year back in its range.
- A creek loses its innermost plot in every third year of the game, even if it was dug that year.

### Orders
- A year's labor is 6 days, and one more for every 10 homes. Cutting takes none. Homes aren't
  rebuilt.
- An order's plots are done in the order named, but a creek's plots on a strip go from the innermost
  out, so that it's dug and paid for in one go.
- Planting outside a species' range today is refused.
- A fence can be renewed at full price, and can share a plot with trees. Its depth goes by the tide
  alone, and not by any pond.
- `sluice` is refused for the first of these: a word after it, no dam, no mud in the dam, and too
  little labor and wood.
- For `undo` with plots, seedlings that were planted and then cut count as work, and a refused order
  doesn't. Only the year's totals say whether a cut's wood is spent, so cutting other trees frees it
  too. Plots that are refused for spent wood get their second try after the others, in the order
  named.
- Refused plots get a line for each reason, in the order that each line's first plot was named. A
  plot that `undo` frees on its second try isn't reported, and doesn't count toward that order.
- Only this year's seedlings get warnings, and each danger is judged by itself. A danger is warned
  of when a whole order takes it from none to "may" or "will", or from "may" to "will". Warnings
  follow the order's other lines: torn out, waves, too dry and too wet, each "will" before its
  "may". In a great storm's year, the advice on waves is a fence that outlasts the storm.

### Reading and printing
- A coast's name is typed in small letters. Any other name starts no game, and exits with 2. The
  program exits with 0 whether you win, lose, quit or end the input.
- Away from the bay, the title names the coast, and the opening describes it and suggests no plots.
- A word after `quit` or `sluice` gets the advice to type it by itself, and one after `undo` that
  names no plots gets the advice on naming them. A comma isn't a word. `storm`, `history`, `rules`
  and `help` ignore what follows them.
- In a year's news, the dam's line comes before the mud line, whose "river" is what went on. The
  news ends by naming any plots that lost their creek.
- `next 3` prints each year's news but only the last year's profiles. It stops if the game ends.
- Waves are shown rounded up to the centimeter, so the rules on lost homes and on what's torn out
  hold of the heights as they're printed.
- Tables and drawings fit in 80 columns. A sentence that names many plots may be longer, and so may
  the mud line after dozens of sluices in one year.
