species underwater  grown in    slows waves mud grip    wood
apple   40-60%      4 years     8%          50          3
red     24-44%      6 years     14%         70          5
cedar   6-28%       8 years     11%         40          9

TREES  Seedlings are judged at the year's end, after the sea and mud have moved.
They need their range and calm water, which a fence or a forest farther out
gives. A stand out of its range ails for 3 years, weaker and worth less each
year, and then dies. Grown, healthy stands sometimes seed the plot next to them.

MUD  The strips share one supply, and what one plot traps no other can have.
Wet plots with roots or a fence trap the most, and starve those behind them.
Every 2 cm of mud is one point less underwater. Waves scour bare plots.

FENCES  One lasts 4 years, and stands where the tide covers up to 75% of the
time. Use it to raise a flat until apple can grow there. Surges go over it.
With no trees or seedlings on its plot, it has no grip on mud where the tide
alone covers under 24% of the time. It still calms waves and stops scour.

CREEKS  Higher ground to seaward ponds the water behind it. A creek drains those
plots. It brings muddier water, but a drained plot is underwater for less time,
and can gain less mud. The trees along a creek lose a tenth of their drag, and
creeks silt up every third year, by one plot from the inland end.

STORMS  Waves run straight up a strip, so each ward has only its own forest.
A great storm comes every 10 years, each worse than the last, and lesser ones
come unannounced. Storm waves over 1.20 m tear out fences and trees under three
years old. Warnings count the great storm, but no lesser one. Lost homes mean
less labor, and unused labor is gone at the year's end.

COASTS  Start the game with --coast NAME to choose one. Only the ground, the old
trees and the river differ. A unit of mud is a millimeter on one plot.
bay    The default, with old forest. Its river brings 1,100 to 1,500 a year.
delta  Bare, and 30 cm lower than the bay. Its river brings 3,500 to 3,900.
ponds  Bare, with plots 1-7 dug 20 cm lower, behind a bank 70 cm higher on plot
       8. Its river brings 400 to 800.
dam    The bay's shore and the bay's river, with a dam between them.

THE DAM  It starts empty, and holds back 1,000 units a year, so only 100 to 500
go on. Each sluice costs 4 days, and sends 500 units that the dam holds from
earlier years on with this year's river only. You can sluice more than once.
