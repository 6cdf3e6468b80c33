plant red A7-9  Plant apple, red or cedar: 2 days of labor a plot.
fence B12       Build a brush fence, which calms waves and traps mud: 3 days.
creek B3        Open a creek from the sea to a plot: a day for 3 plots.
cut A1          Cut trees. A load of wood pays for a day, once labor runs out.
sluice          Let 500 units of mud through the dam, if there is one: 4 days.
undo            Take back this year's orders.
undo C5         Take back this year's planting, fencing and cutting on a plot.
next, next 3    Let a year pass, or several.
look, look B    Draw the shore.
survey B        List each plot's height, shelter, trees and wood.
storm           See what the next great storm would do to today's shore.
history         See how the forests have moved, year by year.
rules           Read about the species, the mud and the waves.
quit            Leave the game.
Plots go like A7, A7-9, ABC7 or A7 B9. You can type p, f, n, l and a, r, c.

(R) grown red  r young  !R! ailing  # fence  = creek  * ponded  -- never dry
"wet %" is a plot's time underwater, and "suits" is what can be planted there.
