# Reviews

## 2027-01-07, after "Take back one plot" (56cb416)
**No bug found.**

### What I tried, on the built program
- 400 games of random orders on all four coasts: 5,574 years, with 22,437 plots taken back. Each
  `undo`'s answer, and the labor and wood after each order, matched books kept outside the game.
  Each year matched a second game that was given only the orders that stood.
- In those games the mud line, the dam's line and the homes added up, and the tables fit in 80
  columns. With no storm, all 7,350 unwarned seedlings took root, and all 689 that a year's last
  order warned with "will" died. No answer took over 13 ms.
- 400 games by a careful player that reads the survey, which won 396. Doing nothing lost on each of
  the first 10,000 seeds of each coast.
- Undo twice, of seedlings planted and cut, of a creek's plot, and of a cut that paid for a creek.
- Broken ranges, huge numbers, other alphabets, bytes that aren't text, CRLF, odd options, the
  largest seed, a folder as input, and the game piped into itself.
- The owner's cases all match, with example 8 as turns.jsonl changes it. So do README.md's games.

### For the owner to decide
These follow NOTES.md or what the game prints, so I don't count them as bugs. Each could hurt a
player.

1. **The forecast can show the village surviving the storm that ends it, with no order between.**
   With `--seed 64`, type `next 9`, `storm`, `next`. The forecast puts 15 of 55 homes at risk, which
   leaves 40. The storm takes 16, and the game is lost. The forecast does say that it uses today's
   shore and that the sea will be higher. For the careful player it was too low before 59 of 1,191
   great storms, by up to 3 homes. Should it allow for the year's sea and mud, as the warnings do?
2. **Warnings leave out even the great storm that's known to come this year.** With `--seed 1`, type
   `next 9`, `fence C14`, `plant apple C6-9`, `next`. There's no warning, and all 11 days are lost.
   The storm tears out C8-9 and the fence, and then everyday waves wash out C6-7. The survey's storm
   column hints at it, but neither `help` nor `rules` gives the 1.20 m limit.
3. **One `undo` can refuse a cut as "already spent", and refund that wood in the same answer.** With
   `--seed 1`, type `cut A1`, `fence A9-15`, `undo A1 A9-15`. It says "Not A1: the wood cut there is
   already spent." above a status line with 9 wood. A second `undo A1` works, and so does naming A1
   last. This belongs with the first open question in NOTES.md.
4. **`undo ,` takes back the whole year, and `quit ,` ends the game,** since a comma isn't a word.
   Neither can be reversed. Any other stray word after them changes nothing.
