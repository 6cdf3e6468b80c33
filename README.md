# Walking the Mangroves Seaward

A terminal game. The sea is rising against a village of 60 homes, and you have to keep 40 of them
standing for 30 years. Mangroves break storm waves and trap mud, but the mud lifts them out of the
tides that they need. So you follow them with drier species, fence the flats in front, and walk the
forest out to sea.

    stet build
    tmp/main --seed 1

Leave out `--seed` for a new shore and new weather. It needs 80 columns and UTF-8.

## Playing
The shore is three strips, A to C, each with 20 plots from the village out to the sea. Type one
order on each line, such as:

    plant red C3-5
    fence C8
    next

Among what that prints is strip C, a year on:

    Strip C  ⌂⌂⌂⌂⌂⌂⌂⌂⌂⌂⌂⌂⌂⌂⌂⌂⌂⌂⌂⌂  20 homes
     1.2m |   (R)
     0.8m | . /|\ r  r  r  .  .  .  .  .  .  .  .  .  .  .  .  .  .  .  high tide
     0.4m |▂▂▂▁▁▁ |  |  |       ###
     0.0m |██████▇▇▇▆▆▆▅▅▅▄▄▄▃▃▃▄▄▄~~~~~~~~~~~~~~~~~~~~~~~~~~~~~~~~~~~~ mean sea
    -0.4m |███████████████████████████▇▇▇▆▆▆▅▅▅▄▄▄▂▂▂▁▁▁~~~~~~~~~~~~~~~
    -0.8m |████████████████████████████████████████████████▇▇▇▅▅▅▄▄▄▃▃▃
      plot  1  2  3  4  5  6  7  8  9 10 11 12 13 14 15 16 17 18 19 20
     wet % 27 28 33 36 39 42 49*42 50 54 57 60 62 65 68 72 75 78 81 83
     suits rc rc  r  r  r ar  a ar  a  a  a  a

| Command | What it does |
|-|-|
| `plant red A7-9` | Plants apple (40-60% of the time underwater), red (24-44%) or cedar (6-28%) |
| `fence B12` | Builds a brush fence, which shelters seedlings and traps mud |
| `creek B3` | Opens a creek from the sea, which drains ponded plots and brings them mud |
| `cut A1` | Cuts trees, whose wood pays for more work |
| `undo` | Takes back this year's orders |
| `next`, `next 3` | Lets years pass |
| `look`, `survey B`, `storm`, `history` | Show the profiles, each plot's numbers, a storm forecast, and the forests year by year |
| `help`, `rules`, `quit` | |

Nothing is saved, but the same seed and orders replay a game. This one is won:

    tmp/main --seed 1 < test/winning-orders.txt

## What's proved
- **Mud.** Each year the ground gains exactly what the river brought, less what went out to sea, and
  no more settles than there was to share. Orders, storms and growth neither make nor destroy any.
  How it's divided among the plots is only tested.
- **Seedlings.** In a strip's yearly growth, seedlings take root, planted or self-sown, only within
  their species' flooding range. No order gives a plot roots. Working out a plot's flooding is
  mostly only tested.
- **Waves.** A wave never grows, crosses deep open water unchanged, and isn't affected by anything
  behind the plot that it has reached. The storm wave at a ward comes from that ward's own strip
  alone. How much each tree and fence takes off is only tested.
- **Homes** are lost only in a storm whose wave is over 0.40 m at their ward.
- **Paying.** A job on a plot is done exactly when the plot suits it and you can pay. It takes just
  its price, from labor before wood, and a refused one changes nothing. The prices are only tested.

## What's only tested
Reading commands, all that's printed, undo, how trees age and die, and that a seed repeats a game.
Simple automatic players test the balance: doing nothing loses, as do fences alone and cutting every
grown tree, while careful work wins. Arithmetic and indexes that aren't proved safe are checked as
the game runs.
