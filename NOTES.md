# Notes

## Open questions
- Should a plot that `undo` takes back on its second try still count toward the order of the
  refusals? The ticket has the lines "ordered as today". For now it doesn't, so if
  `undo A2 C1 A1 B9-12` frees only A2, C1's line comes before A1's.

## Rules that must always hold
1. Mud that settles in one place is taken from the supply for every other, unit for unit. None
   appears from nowhere, and none vanishes.
2. A seedling establishes only where the time underwater is within its species' range.
3. A wave is weakened only by the ground, fences and trees that it crosses, and never grows.
4. I never spend labor or wood that I don't have, and an order that's refused costs me nothing.
5. I lose homes only to a storm wave that reaches them.
6. Doing nothing loses the village, as do fences alone on the delta and at the ponds. Careful work
   saves it on over 95% of each coast's seeds.
7. The same seed, coast and orders give the same game.
8. Unless a lesser storm comes, seedlings that I was never warned about take root, and a danger that
   "will" come does come, if I give no further order.
9. No warning gives away the river or a lesser storm, or changes the game.
10. A refused command changes nothing.
11. The dam makes and loses no mud: all that has come down has gone on, or is held, or is sluiced
    for this year.
12. Every rule that holds on the bay holds on every coast, and a seed brings the same storms to all
    four.
13. Taking back a plot changes nothing on any other plot.
14. Plain `undo` returns to the start of the year, whatever I've taken back since.
15. A great storm takes no more homes from a ward than that year's forecast said, unless I give
    another order.

## Other rules
The game's `help` and `rules` pages give the costs and the species' numbers.
- The village wins if 40 of its 60 homes stand after 30 years.
- There is no money. A load of wood pays for one day of labor, and keeps from year to year, which
  labor doesn't.
- The shore is three strips side by side. Waves run straight up a strip, and never cross into the
  next. The strips do share one supply of mud.
- A seedling establishes at the end of its first year. A tree that has established outlasts its
  flooding range by a few years.
- A year goes in this order: the sea rises, mud settles, any storm strikes, trees grow, fences rot
  and creeks silt up.
- The sea rises 10 mm in the first year and 25 mm in the last. The bay's river brings 1,100 to 1,500
  units of mud a year, and a unit is a millimeter on one plot.
- The other coasts start from what the same seed gives the bay. On the delta every plot is 300 mm
  lower, and each year's river brings 2,400 more. At the ponds, plots 1-7 are 200 mm lower, plot 8
  is 700 mm higher, and the river brings 700 less. Neither has old trees. The dam has the bay's
  shore.
- A coast's name is typed in small letters. Any other name starts no game, and exits with 2.
- Away from the bay, the title names the coast, and the opening describes it and suggests no plots.
- The dam starts empty, and holds back 1,000 units of each year's river. The rest goes on, with
  whatever was sluiced that year, and that is the mud line's "river". The dam's line comes before
  it.
- `sluice` sends on 500 units that the dam holds from earlier years, for 4 days. It's refused for
  the first of these: a word after it, no dam, no mud in the dam, and too little labor and wood.
- A simple careful player wins over 95% of seeds on each coast, if it begins each year at the dam
  with one sluice. It loses the delta without cedar, the ponds without creeks, and mostly the dam
  without sluicing.
- Mud never builds above high tide, and scour stops 2 m below the first year's mean sea.
- Everyday waves lift a millimeter for each 4 cm of their height from a plot with no roots or fence.
- A plot gets a point of flooding for each 2 cm that it's below high tide. Higher ground to seaward
  adds a point for each centimeter, unless a creek drains the plot or the tide gives it none.
- A fence's depth goes by the tide alone, and not by any pond.
- A fence on a plot with no trees or seedlings has no grip where the tide alone covers under 24% of
  the time, judged after the year's sea has risen and before mud settles. It then neither traps mud
  nor starves plots behind it, but can be built, calms waves and stops scour.
- A year's labor is 6 days, and one more for every 10 homes. Cutting takes none. Homes aren't
  rebuilt.
- An order for several plots does each by itself, in the order named, and says which were refused.
  But a creek's plots on a strip go from the innermost out, so that it's dug and paid for in one go.
- Planting outside a species' range today is refused. A warning refuses nothing and costs nothing.
- This year's seedlings face three dangers at the year's end: rough water, too dry and too wet. Each
  is judged by itself, by the orders given so far and with no lesser storm. It "will" come if it
  comes with every river that could reach the shore this year, and "may" if with only some. Those
  are 1,100 to 1,500 units on the bay, 3,500 to 3,900 on the delta, 400 to 800 at the ponds, and 100
  to 500 at the dam, plus what's been sluiced. Established trees get no warning. The survey's "calm"
  and "rough" are today's.
- In years 10, 20 and 30, being torn out by the great storm is a fourth danger. Rough water is then
  judged without the fences and young trees that the storm would tear out, and its advice is a fence
  that outlasts the storm. Seedlings that will be torn out are still warned of the other three.
- After a `plant`, `fence`, `creek`, `cut`, `sluice` or an `undo` of plots, each plot of seedlings
  on any strip is warned of each danger that the whole order planted it into or made surer: from
  none to "may" or "will", or from "may" to "will". Nothing is said of one that stayed the same or
  eased.
- Warnings follow the order's other lines: torn out, waves, too dry and too wet, each "will" before
  its "may". A plot can be in several lines, but the year's news gives its seedlings one fate: the
  storm comes first, and then flooding.
- Seedlings need everyday waves of 0.25 m or less. A fence halves those, but takes only 5% off a
  storm's.
- A fence can be renewed at full price, and can share a plot with trees.
- An ailing stand doesn't grow, and recovers by one year for each year back in its range.
- A creek loses its innermost plot in every third year of the game, even if it was dug that year.
  The year's news ends by naming any plots that lost their creek.
- The first five years have no storms. After that, three years in ten have a lesser one.
- A ward loses a home for each 6 cm, or part of it, that a storm wave is over 0.40 m. Waves over
  1.20 m tear out fences and trees under three years old. Waves are shown rounded up to the
  centimeter, so both rules hold of the heights as they're printed.
- In years 10, 20 and 30, `storm` uses that year's risen sea, and the ground that the orders so far
  would leave with the leanest river, plus what's been sluiced. In other years it uses today's sea
  and ground, as `survey` always does.
- No order changes the weather or what comes down the river. `undo` puts sluiced mud back in the
  dam, and can't go back past the start of the year.
- `undo` with plots takes back all of this year's planting, fencing and cutting on each. It gets
  back the trees and fence that it began the year with. Creeks, sluices and other plots' work stand,
  and refused orders stay refused.
- A plot is refused if it has no such work. Work that was refused or taken back doesn't count, and
  seedlings that were planted and then cut do.
- Labor and wood become what the orders that stand would leave, paid from labor first. So a refund
  goes to any wood that was spent this year, and then to labor.
- A plot is also refused if that would leave less than no wood. Only the year's totals count, so
  cutting other trees or taking back other work frees it. Plots that are refused for this get one
  more try, after the others, in the order named. Only those still refused are reported, with a line
  for each reason, in the order that each line's first plot was named.
- If any word after `undo` doesn't name plots, it does nothing but give the advice on naming them.
- With any word after it, `quit` or `sluice` does nothing but say to type it by itself. A comma
  isn't a word. `storm`, `history`, `rules` and `help` ignore what follows them.
- `next 3` prints each year's news but only the last year's profiles. It stops if the game ends.
- Tables and drawings fit in 80 columns. A sentence that names many plots may be longer, and so may
  the mud line after dozens of sluices in one year.
- The program exits with 0 whether you win, lose, quit or end the input.
