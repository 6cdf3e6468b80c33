# Notes

## Open questions about the spec
SPEC.md is a short brief, so all the numbers are ours. These readings are worth a look:
- **"Cut wood to pay for them."** There is no money. A load of wood pays for one day of labor, and
  keeps from year to year, which labor doesn't.
- **"Along their path."** The shore is three strips side by side. Waves run straight up a strip, and
  never cross into the next. The strips do share one supply of mud.
- **"Establish."** A seedling establishes at the end of its first year. A tree that has established
  outlasts its flooding range by a few years.
- **Winning** isn't defined. The village wins if 40 of its 60 homes stand after 30 years.

## Rules that must always hold
1. Mud that settles in one place is taken from the supply for every other, unit for unit. None
   appears from nowhere, and none vanishes.
2. A seedling establishes only where the time underwater is within its species' range.
3. A wave is weakened only by the ground, fences and trees that it crosses, and never grows.
4. I never spend labor or wood that I don't have, and an order that's refused costs me nothing.
5. I lose homes only to a storm wave that reaches them.
6. Doing nothing loses the village, and careful work saves it.
7. The same seed and the same orders give the same game.
