# Walking the Mangroves Seaward

A terminal game. The sea is rising against a village of 60 homes, and you have to keep 40 of them
standing for 30 years. Mangroves break storm waves and trap mud, but the mud lifts them out of the
tides that they need. So you follow them with drier species, fence the flats in front, and walk the
forest out to sea.

    stet build
    tmp/main --seed 1

Leave out `--seed` for a new shore and new weather. It needs 80 columns and UTF-8.

## Playing
The shore is three strips, A to C, each with 20 plots from the village out to the sea. Type one
order on each line, such as:

    plant red C3-5
    fence C8
    next

Among what that prints is strip C, a year on:

    Strip C  ⌂⌂⌂⌂⌂⌂⌂⌂⌂⌂⌂⌂⌂⌂⌂⌂⌂⌂⌂⌂  20 homes
     1.2m |   (R)
     0.8m | . /|\ r  r  r  .  .  .  .  .  .  .  .  .  .  .  .  .  .  .  high tide
     0.4m |▂▂▂▁▁▁ |  |  |       ###
     0.0m |██████▇▇▇▆▆▆▅▅▅▄▄▄▃▃▃▄▄▄~~~~~~~~~~~~~~~~~~~~~~~~~~~~~~~~~~~~ mean sea
    -0.4m |███████████████████████████▇▇▇▆▆▆▅▅▅▄▄▄▂▂▂▁▁▁~~~~~~~~~~~~~~~
    -0.8m |████████████████████████████████████████████████▇▇▇▅▅▅▄▄▄▃▃▃
      plot  1  2  3  4  5  6  7  8  9 10 11 12 13 14 15 16 17 18 19 20
     wet % 27 28 33 36 39 42 49*42 50 54 57 60 62 65 68 72 75 78 81 83
     suits rc rc  r  r  r ar  a ar  a  a  a  a

| Command | What it does |
|-|-|
| `plant red A7-9` | Plants apple (40-60% of the time underwater), red (24-44%) or cedar (6-28%) |
| `fence B12` | Builds a brush fence, which shelters seedlings and traps mud |
| `creek B3` | Opens a creek from the sea, which drains ponded plots. Its water is muddier, but a drained plot can gain less mud |
| `cut A1` | Cuts trees, whose wood pays for more work |
| `undo` | Takes back this year's orders |
| `next`, `next 3` | Lets years pass |
| `look`, `survey B`, `storm`, `history` | Show the profiles, each plot's numbers, a storm forecast, and the forests year by year |
| `help`, `rules`, `quit` | |

After an order, the game warns of any seedlings that it has put in more danger of being washed
out, too dry or too wet at the year's end. A danger "will" come whatever mud the river brings, or
"may", if it depends on the river. Storms are left out. Type `undo` and `quit` by themselves.

Nothing is saved, but the same seed and orders replay a game. This one is won:

    tmp/main --seed 1 < test/winning-orders.txt

## What's proved
These hold of the whole year that `next` runs, and of each order, on any shore.

- **Mud.** The ground gains exactly what the river brought, less what went out to sea, and no more
  settles than there was to share. Each strip is credited with just what settled on it. Orders,
  storms and growth move none. Mud never builds above high tide.
- **One supply.** Each plot gets a share in proportion to its pull, up to high tide. When one strip
  traps more, the other two and the sea together get less by just that much. If one strip pulls
  harder and loses no more to scour, no plot on another gains by it. How hard a plot pulls is only
  tested.
- **Seedlings,** planted or self-sown, take root only within the ranges in the table above. A plot's
  flooding, ponds included, is proved to follow the rule in NOTES.md. A planted seedling that
  survives any storm takes root exactly when it's in range and its water is calm. No order gives a
  plot roots. Trees out of range ail and then die, and those back in range recover.
- **Waves.** On any path, a wave never grows, and drops only at roots, a fence or water shallow
  enough to break it. Nothing behind a plot shelters it. The waves that scour a plot, judge its
  seedlings or tear out its young trees come up that plot's own path, and a ward's wave up its own
  strip. Behind a fence, everyday waves are at most half as high as at sea, and grown, healthy trees
  lower any wave of 0.10 m or more. Just how much each takes off is only tested, as are the height
  of the sea and of its waves.
- **Warnings.** Rough water, too dry and too wet are each found certain for a plot's seedlings
  exactly when every river brings that danger, and possible when only some do. An order's warnings
  are just the dangers that it made surer, on any strip. With no storm and no more orders, seedlings
  that are safe from all three take root, and a certain danger does come and kills them. A fence
  there or farther out always calms the water. No warning depends on the year's weather, or changes
  the game. Asking for them after each order and putting them into lines is only tested.
- **Homes** are lost only in a storm, one for each 6 cm or part of it that the wave at their ward is
  over 0.40 m. The first five years have no storm, and every tenth has a great one. The village is
  lost exactly when fewer than 40 stand, and saved exactly when 40 or more have lasted 30 years.
- **Paying.** A job on a plot is done exactly when the plot suits it and you can pay. It takes just
  its price, from labor before wood, and changes only what was ordered. A refused one changes
  nothing. A command's job is tried on each of its plots in turn, and on no other. The prices, the
  yield of a cut, and which plots suit a fence, a creek or a cut are only tested.
- **Undo** returns to the start of the year, and looking changes nothing. Nor does a line that's
  refused as mistyped. `next 3` leaves the game and its history as three of `next` do.

The proofs start from a command that's been read, and stop at the numbers, before they're printed.
They cover calls that return: arithmetic and indexes that aren't proved safe are checked as the game
runs. The compiler also checks that a game in progress can't read the clock or fresh random numbers.

## What's only tested
- **All that's printed.** The mud line, each plot's fate, the survey, the storm forecast and the
  warnings are compared over many years with a slow model of the rules, in src/model.tests. The
  warnings are also checked against what the year then does, and each wave's printed height against
  its toll. The profiles, the history and the other pages have examples.
- Reading commands, which includes putting a creek's plots in the cheapest order, and refusing
  `undo` or `quit` with a word after it.
- How fences rot and creeks silt up, how often trees seed and lesser storms come, that no order
  changes the weather, and that a seed repeats a game.
- **The balance,** by simple automatic players: doing nothing loses, as do fences alone and cutting
  every grown tree, while careful work wins. That player does lose on seed 89317, alone of the
  first 100,000, where it wins if it digs no creeks.
