# Walking the Mangroves Seaward

This is a terminal game about defending a village from a rising sea. The village has 60 homes, and
you win if 40 of them still stand after 30 years. Mangroves break storm waves and trap mud, but the
mud lifts them out of the tides that they need. So you follow them with drier species, fence the
flats in front, and walk the forest out to sea.

## How to play
Build the game, and start it in a terminal that has 80 columns and UTF-8.

    stet build
    tmp/main --seed 1

The seed picks the shore and the weather, and you get a new one if you leave it out.

The shore is three strips, A to C. Each has 20 plots, which run from a ward of 20 homes out to the
sea. Waves run straight up a strip and never cross into the next, but all three share one supply of
mud. A unit of mud is a millimeter on one plot.

Each year you type orders, one on each line, and then let the year pass. Try these three:

    plant red C3-5
    fence C8
    next

The game draws each strip from the side, with the village on the left, and then gives the year's
news. Its answer ends like this:

    Strip C  ⌂⌂⌂⌂⌂⌂⌂⌂⌂⌂⌂⌂⌂⌂⌂⌂⌂⌂⌂⌂  20 homes
     1.2m |   (R)
     0.8m | . /|\ r  r  r  .  .  .  .  .  .  .  .  .  .  .  .  .  .  .  high tide
     0.4m |▂▂▂▁▁▁ |  |  |       ###
     0.0m |██████▇▇▇▆▆▆▅▅▅▄▄▄▃▃▃▄▄▄~~~~~~~~~~~~~~~~~~~~~~~~~~~~~~~~~~~~ mean sea
    -0.4m |███████████████████████████▇▇▇▆▆▆▅▅▅▄▄▄▂▂▂▁▁▁~~~~~~~~~~~~~~~
    -0.8m |████████████████████████████████████████████████▇▇▇▅▅▅▄▄▄▃▃▃
      plot  1  2  3  4  5  6  7  8  9 10 11 12 13 14 15 16 17 18 19 20
     wet % 27 28 33 36 39 42 49*42 50 54 57 60 62 65 68 72 75 78 81 83
     suits rc rc  r  r  r ar  a ar  a  a  a  a

    == Year 1: the sea rose 10 mm ==
    Mud: 1208 river + 384 scoured = 379 on A + 348 on B + 397 on C + 468 to sea
    Seedlings took root: C3-5
    Trees are drying out: B8
    [Year 2 of 30 | labor 12 | wood 0 | homes 60 | great storm in 8 years]

Your young trees are the three `r`s, and your fence is the `###`. The row "wet %" gives each plot's
share of time underwater, and "suits" gives the first letter of each species that can grow there.

| Command | What it does |
|-|-|
| `plant red A7-9` | Plants apple (40-60% of the time underwater), red (24-44%) or cedar (6-28%). |
| `fence B12` | Builds a brush fence, which shelters seedlings and traps mud. |
| `creek B3` | Opens a creek from the sea, which drains ponded plots. Its water is muddier, but a drained plot can gain less mud. |
| `cut A1` | Cuts trees for their wood. |
| `sluice` | Lets mud through the dam, on the coast that has one. |
| `undo` | Takes back all of this year's orders. |
| `undo C5`, `undo A7-9 B3` | Takes back this year's planting, fencing and cutting on just those plots. |
| `next`, `next 3` | Lets one or more years pass. |
| `look`, `history` | Draw the shore as it is today, and the forests year by year. |
| `survey B` | Lists each plot's numbers, by today's sea and ground. |
| `storm` | Forecasts the next great storm. One comes in years 10, 20 and 30. |
| `help`, `rules` | Explain the commands and their prices, and how the shore works. |
| `quit` | Ends the game. |

**Paying.** Work costs days of labor, which are gone at the year's end. Once they run out, a load of
wood pays for a day, and wood keeps from year to year. An order does the plots that it can, and says
why it refused the rest.

**Warnings.** Seedlings take root or fail at the end of their first year. After an order or an undo
of plots, the game warns of any that it has put in more danger of being washed out, too dry or too
wet, or of being torn out by that year's great storm. It says that a danger "will" come if it comes
whatever mud the river brings, and "may" if that depends on the river. A warning refuses nothing and
costs nothing. Lesser storms come unannounced, so no warning counts them.

**The forecast.** In a great storm's own year, `storm` allows for that year's sea, your orders so
far and the leanest river. In other years it uses today's sea and ground, so the storm can take more
homes than it says.

**Changing your mind.** A plot that you take back has the trees and the fence that it began the year
with, and your labor and wood are as if you had never given those orders. Creeks and sluices stand
until a plain `undo`. You can't take back a cut while its wood pays for other work, so take back
that work too. One `undo` can name both, in either order.

Nothing is saved, but the same seed, coast and orders replay a game. This one is won:

    tmp/main --seed 1 < test/winning-orders.txt

## Other coasts
You can pick one of four coasts, with or without a seed, as in `tmp/main --coast delta`. Each starts
from what the same seed gives the bay, changed on all three strips. The sea, the storms, the prices,
the species and winning are the same everywhere.

| Name | Ground | Old trees | Units of mud from each year's river |
|-|-|-|-|
| `bay` | The default | Some | 1,100 to 1,500 |
| `delta` | Every plot 300 mm lower | None | The bay's plus 2,400: 3,500 to 3,900 |
| `ponds` | Plots 1-7 200 mm lower, and plot 8 700 mm higher | None | The bay's less 700: 400 to 800 |
| `dam` | The bay's | The bay's | The bay's, through the dam: 100 to 500, plus what you sluice |

The dam starts empty, and holds back 1,000 units of what comes down each year. `sluice` takes 500
that it holds from earlier years, and sends them on with this year's river only. It costs 4 days,
and you can repeat it.

## What's proved
`stet prove` shows that these hold of the whole year that `next` runs, and of each order, on any
shore of all four coasts. The first three are the rules in SPEC.md.

- **Mud that settles in one place is taken from the rest.** The ground gains exactly what the river
  brought, less what went out to sea, and no more settles than there was to share. Each plot gets a
  share in proportion to how hard it pulls at the mud, but mud never builds above high tide. Each
  strip is credited with just what settled on it. When one strip traps more, the other two and the
  sea together get less by just that much. If one strip pulls harder, and waves wear no more off it,
  no plot on another gains by it. Orders, storms and growth move no mud.
- **Seedlings take root only within their ranges,** whether they're planted or self-sown. A plot's
  time underwater, ponds included, follows the rule in NOTES.md. Unless a storm tears it out, a
  planted seedling takes root exactly when it's in range and its water is calm at the year's end. No
  order makes it take root sooner. Trees out of range ail and then die, and those back in range
  recover.
- **Waves are weakened only by what lies along their path.** A wave never grows, and drops only at
  roots, a fence or water shallow enough to break it. Nothing behind a plot shelters it. The waves
  that scour a plot, judge its seedlings or tear out its young trees come up that plot's own path,
  and a ward's wave comes up its own strip. Behind a fence, everyday waves are at most half as high
  as at sea. Grown, healthy trees lower any wave of 0.10 m or more.
- **Homes are lost only in a storm,** one for each 6 cm or part of it that the wave at their ward is
  over 0.40 m. The first five years have no storm, and every tenth has a great one. The village is
  lost exactly when fewer than 40 stand, and saved exactly when 40 or more have lasted 30 years.
- **Warnings come true.** A danger is rated "will" exactly when it comes with every amount of mud
  that this year's river could bring, and "may" when it comes with only some. In a great storm's
  year, rough water is judged without what the storm tears out. An order's warnings are just the
  dangers that it made surer, on any strip. With no lesser storm and no more orders, seedlings that
  are safe from all four dangers take root. A danger rated "will" does come to their plot, and they
  die, though another danger may get them first. A fence there or farther out calms their water,
  unless a storm tears it out first. No warning depends on the year's river or a lesser storm, or
  changes the game.
- **A great storm does no worse than its year's forecast.** With no more orders, it takes no more
  homes from a ward than the forecast put at risk, which is just what it would take after the
  leanest river.
- **A job takes just its price,** from labor before wood. Planting, a fence, a creek or a cut is
  done exactly when the plot suits it and you can pay, and it changes only what was ordered.
- **A refusal changes nothing,** whether it's of a plot, a sluice or a mistyped line. An order or an
  undo tries each plot that you name in turn, and no other. An undo then tries them once more, and
  leaves none of them that could still be taken back.
- **Plain `undo` returns to the start of the year,** whatever plots you've taken back since. Looking
  changes nothing, and `next 3` leaves the game and its history as three of `next` do.
- **Taking back a plot changes no other plot,** nor any creek, the ground or the dam, though other
  plots may gain or lose shelter. It's done exactly when you've planted, fenced or cut there this
  year and not yet taken it back, and your labor and wood, with the refund, cover the wood that was
  cut there. The plot gets the trees and fence that it began the year with. What the work cost comes
  back, to spent wood before labor, and the wood that it yielded goes. One planting, fence or cut on
  an untouched plot, taken back at once, leaves no trace.
- **The coasts differ as their table says.** That covers each coast's river, and what turning a bay
  into another coast does to its ground and trees. A year's storm depends only on the seed and the
  year, so no coast or order changes it.
- **The dam makes and loses no mud,** whether a year passes or you sluice, undo or give any other
  order. It starts empty, and holds back 1,000 units a year. The rest reaches the shore, with all
  that was sluiced that year. A sluice opens exactly when there's a dam that holds mud and you can
  pay. It takes 500 units and 4 days, from labor before wood, and changes nothing else.

The proofs start from a command that's been read, and stop at the numbers, before they're printed.
They cover calls that return, so arithmetic and indexes that aren't proved safe are checked as the
game runs. The compiler also checks that a game in progress can't read the clock or fresh random
numbers.

## What's only tested
`stet test --scripts` tries these, and no proof covers them.

- **All that's printed is only tested,** including that each order's warnings get printed. The mud
  line, each plot's fate, the survey, the forecast and the warnings are compared over many years
  with a slow model of the rules, in src/model.tests. The warnings are also checked against what the
  year then does, and each wave's printed height against its toll. The dam's line is checked against
  books kept from what's printed. The profiles, the history, the reasons for refusals and the other
  pages have examples.
- **Reading what you type is only tested.** That includes the options, putting a creek's plots in
  the cheapest order, and refusing `sluice` or `quit` with a word after it, or `undo` with one that
  names no plots.
- **Many numbers are only tested.** These are the height of the sea and of its waves, just how
  much each obstacle takes off a wave, and how water, roots, fences and creeks set a plot's pull on
  the mud. They also include the prices, the yield of a cut, how often trees seed and lesser storms
  come, and the forecast in a year with no great storm.
- **A few rules have only tests.** They say which plots suit a fence, a creek or a cut, how fences
  rot and creeks silt up, that the news names just the plots that lost their creek, that a new game
  starts with the shore made from its seed's bay, and that a seed repeats a game.
- **Taking back any mix of orders** should leave the game as if they had never been given. The tests
  compare it with the year played again without them, on every coast.

The balance is only tested too, by the simple automatic players in src/players.tests. The larger
counts below were measured once, and the tests replay the first few seeds.

- **Doing nothing loses** on every coast, and cutting every grown tree nearly always does.
- **Careful work wins.** Of the bay's first 100,000 seeds, the careful player loses only 89317,
  which it wins if it digs no creeks. On the other coasts it stops cutting a year earlier before
  each great storm, and at the dam it sluices once a year. Of the first 100,000 seeds it then wins
  95.8% on the delta, all at the ponds and 99.8% at the dam. Of the first 10,000, it wins none on
  the delta without cedar, none at the ponds without creeks, and 7% at the dam without sluicing.
- **Fences alone lose on the delta and at the ponds,** in every rotation that the tests draw. A
  fence with no trees or seedlings has no grip on mud where the tide alone covers under 24% of the
  time. Where old forest stands, fences can occasionally win. Fencing ABC5 down to ABC1 in rotation,
  one row a year, wins 51 of the dam's first 1,000 seeds.
- **Blind planting usually wins the dam** without sluicing. Planting red, cedar and then apple on
  ABC1-20 every year wins 919 of its first 1,000 seeds.

## Where to start in the code
src/session.stet runs each command that commands.stet reads, and answers.stet and news.stet put the
results into words. game.stet holds the state, which orders.stet and years.stet change.
lookahead.stet works out what can be known of the coming year, for the warnings in outlook.stet and
for forecast.stet. Those modules keep their spec functions and proofs in src/specs/.
