# Reviews

## 2027-01-07, after "Take back one plot" (56cb416)
**No bug found.**

### What I tried, on the built program
- 400 games of random orders on all four coasts: 5,574 years, with 22,437 plots taken back. Each
  `undo`'s answer, and the labor and wood after each order, matched books kept outside the game.
  Each year matched a second game that was given only the orders that stood.
- In those games the mud line, the dam's line and the homes added up, and the tables fit in 80
  columns. With no storm, all 7,350 unwarned seedlings took root, and all 689 that a year's last
  order warned with "will" died. No answer took over 13 ms.
- 400 games by a careful player that reads the survey, which won 396. Doing nothing lost on each of
  the first 10,000 seeds of each coast.
- Undo twice, of seedlings planted and cut, of a creek's plot, and of a cut that paid for a creek.
- Broken ranges, huge numbers, other alphabets, bytes that aren't text, CRLF, odd options, the
  largest seed, a folder as input, and the game piped into itself.
- The owner's cases all match, with example 8 as turns.jsonl changes it. So do README.md's games.

### For the owner to decide
These follow NOTES.md or what the game prints, so I don't count them as bugs. Each could hurt a
player.

1. **The forecast can show the village surviving the storm that ends it, with no order between.**
   With `--seed 64`, type `next 9`, `storm`, `next`. The forecast puts 15 of 55 homes at risk, which
   leaves 40. The storm takes 16, and the game is lost. The forecast does say that it uses today's
   shore and that the sea will be higher. For the careful player it was too low before 59 of 1,191
   great storms, by up to 3 homes. Should it allow for the year's sea and mud, as the warnings do?
2. **Warnings leave out even the great storm that's known to come this year.** With `--seed 1`, type
   `next 9`, `fence C14`, `plant apple C6-9`, `next`. There's no warning, and all 11 days are lost.
   The storm tears out C8-9 and the fence, and then everyday waves wash out C6-7. The survey's storm
   column hints at it, but neither `help` nor `rules` gives the 1.20 m limit.
3. **One `undo` can refuse a cut as "already spent", and refund that wood in the same answer.** With
   `--seed 1`, type `cut A1`, `fence A9-15`, `undo A1 A9-15`. It says "Not A1: the wood cut there is
   already spent." above a status line with 9 wood. A second `undo A1` works, and so does naming A1
   last. This belongs with the first open question in NOTES.md.
4. **`undo ,` takes back the whole year, and `quit ,` ends the game,** since a comma isn't a word.
   Neither can be reversed. Any other stray word after them changes nothing.

## 2027-01-07, a second look, where the first didn't (8c0a592)
**One bug, in the balance.**

### Bug: fences alone win, and on the delta more often than careful work does
Input, which never plants a tree or looks at the shore:

    for y in $(seq 0 29); do echo "fence ABC$((4 - y % 4))"; echo next; done |
      tmp/main --seed 1 --coast delta

- **Right answer:** the village is lost. README.md says of simple automatic players that "On every
  coast, doing nothing loses, as do fences alone". SPEC.md has the village defended by planting
  mangroves, and the owner added the delta so that cedar would matter (TICKET.md at 3d937dc).
- **What it did:** "The sea rose 0.53 m, and 44 of 60 homes still stand. You win." No tree ever
  stood on that shore.
- **How often:** these orders win 993 of the delta's first 1,000 seeds, where README.md's careful
  player wins 95.9%. On the bay, with 6 in place of the first 4, they win 354, such as seed 4.

### What I tried, on the built program
- About 20 fixed lists of orders, on 100 or 1,000 seeds of each coast: only fences, only planting,
  only creeks and only sluices. The last two never won. Doing nothing lost on seeds 10,000 to 99,999
  of each coast, so it has now lost on every seed that the game picks by itself.
- 300 games on all four coasts, with 8,950 years. Every profile and the history matched the survey,
  plot by plot. Each price, yield of wood and reason for refusing a job followed the rules, as did
  the rotting of fences, the silting of creeks and the verdict. No stand died, ailed or seeded itself
  without news. Lesser storms came in 30.1% of the years that can have one.
- A real terminal, with Ctrl-D, Ctrl-C, backspace and an arrow key. Odd counts after `next`, a full
  disk, and replaying an unseeded game from its title. A 10 MB line took 1 s, and 100,000 orders 13 s.

### For the owner to decide
These follow NOTES.md, so I don't count them as bugs.

1. **A creek can silt up in the year that it's dug, with no news, and drown what was planted on it.**
   With `--seed 1 --coast ponds`, type `next 2`, `creek B3`, `plant red B3`, `next`. There's no
   warning, and the news says "Seedlings took root: B3". But the creek has already left B3, which is
   now 100% underwater. Unless it's dug again, the trees drown in year 7. No news ever mentions
   silting, and `rules` doesn't say that it comes in every third year.
2. **The dam can be won without its sluice, and far more easily than the bay.** Type `p r ABC1-20`,
   `p c ABC1-20`, `p a ABC1-20`, `next` every year. Of the first 1,000 seeds, that wins 919 at the
   dam, such as seed 1, and 154 on the bay. If each year begins with the `sluice` that the opening
   suggests, it wins none at the dam. NOTES.md's "mostly [loses] the dam without sluicing" is only
   about the careful player. Should the sluice matter for other players too?
