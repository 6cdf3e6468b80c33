# Walking the Mangroves Seaward

A terminal game. The sea is rising against a village of 60 homes, and you have to keep 40 of them
standing for 30 years. Mangroves break storm waves and trap mud, but the mud lifts them out of the
tides that they need. So you follow them with drier species, fence the flats in front, and walk the
forest out to sea.

    stet build
    tmp/main --seed 1

Leave out `--seed` for a new shore and new weather. It needs 80 columns and UTF-8.

## Coasts
`--coast NAME` picks one of four, with or without `--seed`, as in `tmp/main --coast delta`. Each
starts from what the same seed gives the bay, changed on all three strips. The sea, the storms, the
prices, the species and winning are the same everywhere.

| Name | Ground | Old trees | Units of mud from each year's river |
|-|-|-|-|
| `bay` | The default | Some | 1,100 to 1,500 |
| `delta` | Every plot 300 mm lower | None | The bay's plus 2,400: 3,500 to 3,900 |
| `ponds` | Plots 1-7 200 mm lower, and plot 8 700 mm higher | None | The bay's less 700: 400 to 800 |
| `dam` | The bay's | The bay's | The bay's, through the dam: 100 to 500, plus what you sluice |

The dam starts empty, and holds back 1,000 units of what comes down each year. `sluice` takes 500
that it holds from earlier years, and sends them on with this year's river only. It costs 4 days,
and you can repeat it.

## Playing
The shore is three strips, A to C, each with 20 plots from the village out to the sea. Type one
order on each line, such as:

    plant red C3-5
    fence C8
    next

Among what that prints is strip C, a year on:

    Strip C  ⌂⌂⌂⌂⌂⌂⌂⌂⌂⌂⌂⌂⌂⌂⌂⌂⌂⌂⌂⌂  20 homes
     1.2m |   (R)
     0.8m | . /|\ r  r  r  .  .  .  .  .  .  .  .  .  .  .  .  .  .  .  high tide
     0.4m |▂▂▂▁▁▁ |  |  |       ###
     0.0m |██████▇▇▇▆▆▆▅▅▅▄▄▄▃▃▃▄▄▄~~~~~~~~~~~~~~~~~~~~~~~~~~~~~~~~~~~~ mean sea
    -0.4m |███████████████████████████▇▇▇▆▆▆▅▅▅▄▄▄▂▂▂▁▁▁~~~~~~~~~~~~~~~
    -0.8m |████████████████████████████████████████████████▇▇▇▅▅▅▄▄▄▃▃▃
      plot  1  2  3  4  5  6  7  8  9 10 11 12 13 14 15 16 17 18 19 20
     wet % 27 28 33 36 39 42 49*42 50 54 57 60 62 65 68 72 75 78 81 83
     suits rc rc  r  r  r ar  a ar  a  a  a  a

| Command | What it does |
|-|-|
| `plant red A7-9` | Plants apple (40-60% of the time underwater), red (24-44%) or cedar (6-28%) |
| `fence B12` | Builds a brush fence, which shelters seedlings and traps mud |
| `creek B3` | Opens a creek from the sea, which drains ponded plots. Its water is muddier, but a drained plot can gain less mud |
| `cut A1` | Cuts trees, whose wood pays for more work |
| `sluice` | Lets 500 units of mud through the dam, on the coast that has one |
| `undo` | Takes back this year's orders |
| `undo C5`, `undo A7-9 B3` | Takes back this year's planting, fencing and cutting on just those plots |
| `next`, `next 3` | Lets years pass |
| `look`, `survey B`, `storm`, `history` | Show the profiles, each plot's numbers, a storm forecast, and the forests year by year |
| `help`, `rules`, `quit` | |

A plot that you take back has the trees and the fence that it began the year with, and your labor
and wood are as if you had never given those orders. Creeks and sluices stand until a plain `undo`.
You can't take back a cut while its wood pays for other work, so take back that work too. One `undo`
can name both, in either order.

After an order or an undo of plots, the game warns of any seedlings that it has put in more danger
of being washed out, too dry or too wet at the year's end, or of being torn out by that year's great
storm. A danger "will" come whatever mud the river brings, or "may", if it depends on the river.
Lesser storms are left out. In a great storm's year, `storm` allows for that year's sea and the
leanest river. Type `sluice` and `quit` by themselves.

Nothing is saved, but the same seed, coast and orders replay a game. This one is won:

    tmp/main --seed 1 < test/winning-orders.txt

## What's proved
These hold of the whole year that `next` runs, and of each order, on any shore of all four coasts.

- **Mud.** The ground gains exactly what the river brought, less what went out to sea, and no more
  settles than there was to share. Each strip is credited with just what settled on it. Orders,
  storms and growth move none. Mud never builds above high tide.
- **One supply.** Each plot gets a share in proportion to how hard it pulls at the mud, up to high
  tide. When one strip traps more, the other two and the sea together get less by just that much. If
  one strip pulls harder, and waves wear no more off it, no plot on another gains by it. How water,
  roots, fences and creeks set a plot's pull is only tested.
- **The dam** starts empty, and makes and loses no mud, whether a year passes or you sluice, undo or
  give any other order. It holds back 1,000 units a year. The rest reaches the shore, with all that
  was sluiced that year. A sluice opens exactly when there's a dam that holds mud and you can pay.
  It takes 500 units and 4 days, from labor before wood, and changes nothing else.
- **Coasts.** A year's storm depends only on the seed and the year, so no coast or order changes it.
  Each coast's river differs from the bay's as the table of coasts says. Turning a bay into another
  coast changes its ground and trees as that table says. That a new game starts with that shore,
  made from the same seed's bay, is only tested.
- **Seedlings,** planted or self-sown, take root only within the ranges in the table of commands. A
  plot's flooding, ponds included, follows the rule in NOTES.md. Unless a storm tears it out, a
  planted seedling takes root exactly when it's in range and its water is calm at the year's end. No
  order makes it take root sooner. Trees out of range ail and then die, and those back in range
  recover.
- **Waves.** On any path, a wave never grows, and drops only at roots, a fence or water shallow
  enough to break it. Nothing behind a plot shelters it. The waves that scour a plot, judge its
  seedlings or tear out its young trees come up that plot's own path, and a ward's wave up its own
  strip. Behind a fence, everyday waves are at most half as high as at sea, and grown, healthy trees
  lower any wave of 0.10 m or more. Just how much each takes off is only tested, as are the height
  of the sea and of its waves.
- **Warnings.** The dangers to seedlings are rough water, too dry, too wet and, in years 10, 20 and
  30, being torn out. In those years, rough water is judged without what the storm tears out. One is
  rated "will" exactly when it comes with every amount of mud that this year's river could bring,
  and "may" when it comes with only some. An order's warnings are just the dangers that it made
  surer, on any strip. With no lesser storm and no more orders, seedlings that are safe from all
  four take root. A danger rated "will" does come to their plot, and they die, though another danger
  may get them first. A fence there or farther out calms their water, unless a storm tears it out
  first. No warning depends on the year's river or a lesser storm, or changes the game. That each
  order's warnings get printed is only tested.
- **The forecast.** With no more orders, a great storm takes no more homes from a ward than that
  year's forecast put at risk, which is just what it would take after the leanest river. Other
  years' forecasts are only tested, and the storm can take more than they say.
- **Homes** are lost only in a storm, one for each 6 cm or part of it that the wave at their ward is
  over 0.40 m. The first five years have no storm, and every tenth has a great one. The village is
  lost exactly when fewer than 40 stand, and saved exactly when 40 or more have lasted 30 years.
- **Paying.** Planting, a fence, a creek or a cut is done exactly when the plot suits it and you can
  pay. It takes just its price, from labor before wood, and changes only what was ordered. The
  prices, the yield of a cut, and which plots suit a fence, a creek or a cut are only tested.
- **Undo** returns to the start of the year, whatever plots you've taken back since. Looking changes
  nothing. `next 3` leaves the game and its history as three of `next` do.
- **Taking back a plot** is done exactly when you've planted, fenced or cut there this year and not
  yet taken it back, and your labor and wood, with the refund, cover the wood that was cut there.
  The plot gets the trees and fence that it began the year with. What the work cost comes back, to
  spent wood before labor, and the wood that it yielded goes. No other plot changes, nor any creek,
  the ground or the dam, though other plots may gain or lose shelter. One planting, fence or cut on
  an untouched plot, taken back at once, leaves no trace. The same for any mix of orders is only
  tested.
- **Refusals.** An order or an undo tries each plot that you name in turn, and no other. An undo
  then tries them once more, and leaves none of them that could still be taken back. A refused plot,
  a refused sluice and a line that's refused as mistyped change nothing. The reason that's given is
  only tested.

The proofs start from a command that's been read, and stop at the numbers, before they're printed.
They cover calls that return: arithmetic and indexes that aren't proved safe are checked as the game
runs. The compiler also checks that a game in progress can't read the clock or fresh random numbers.

## What's only tested
- **All that's printed.** The mud line, each plot's fate, the survey, the storm forecast and the
  warnings are compared over many years with a slow model of the rules, in src/model.tests. The
  warnings are also checked against what the year then does, and each wave's printed height against
  its toll. The dam's line is checked against books kept from what's printed. The profiles, the
  history and the other pages have examples.
- That taking back plots leaves the game as if their orders had never been given. It's compared with
  the year played again without them, on every coast.
- Reading options and commands, which includes putting a creek's plots in the cheapest order, and
  refusing `sluice` or `quit` with a word after it, or `undo` with one that names no plots.
- How fences rot and creeks silt up, that the news names just the plots that lost their creek, how
  often trees seed and lesser storms come, and that a seed repeats a game.
- **The balance,** by simple automatic players. On every coast, doing nothing loses, and so nearly
  always does cutting every grown tree. On the bay careful work wins. That player does lose on seed
  89317, alone of the first 100,000, where it wins if it digs no creeks.
- **The other coasts' balance,** by that player with one sluice a year, and cutting that stops a
  year earlier before each great storm. Of the first 100,000 seeds it wins 95.8% on the delta, all
  at the ponds and 99.8% at the dam. Of the first 10,000, it wins none on the delta without cedar,
  none at the ponds without creeks, and 7% at the dam without sluicing. The tests replay the first
  few.
- **Fences alone** lose on the delta and at the ponds, in every rotation that the tests draw. A
  fence with no trees or seedlings has no grip on mud where the tide alone covers under 24% of the
  time. Where old forest stands, fences can occasionally win. Fencing ABC5 down to ABC1 in rotation,
  one row a year, wins 51 of the dam's first 1,000 seeds.
- **Blind planting** usually wins the dam without sluicing. Planting red, cedar and then apple on
  ABC1-20 every year wins 919 of its first 1,000 seeds.
