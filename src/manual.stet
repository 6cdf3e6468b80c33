// What the game tells the player about itself.
import ./coasts { Coast }
import ./dams
import ./game
import ./mud
import ./profile { meters }
import ./rivers { leanest_on_bay, richest_on_bay }
import ./shore
import ./species { Species }
import ./storms
import ./works

pub fn title(seed: u32, coast: Coast) -> Text {
  named = if coast == :bay { "" } else { ", {coast.name}" }
  "WALKING THE MANGROVES SEAWARD (seed {seed}{named})"
}

fn advice(coast: Coast) -> Text {
  story = match coast {
    :bay => return """
      The village is on the left. To begin, try: plant red C3-5, then fence C8, then
      next. Type help for the commands, and rules for how the shore works.
      """
    :delta => "Storms have stripped this delta bare, but its river is thick with mud."
    :ponds => "The forest was cleared for fish ponds, and their bank holds in the tide."
    :dam => "A dam holds back most of the river's mud. Type sluice to let some through."
  }

  "{story}\nThe village is on the left. Type help for the commands, and rules for the rest."
}

pub fn introduction(coast: Coast) -> Text {
  """
    The sea is rising. Keep {game.homes_needed} of your village's homes standing for {game.last_year} years.
    Mangroves break storm waves and trap mud, but the mud lifts them out of the
    tides that they need. Follow them with drier species, and walk the wet ones out.

    {advice(coast)}
    """
}

pub fn help() -> Text {
  """
    plant red A7-9  Plant apple, red or cedar: {works.planting_cost} days of labor a plot.
    fence B12       Build a brush fence, which calms waves and traps mud: {works.fence_cost} days.
    creek B3        Open a creek from the sea to a plot: a day for {works.creek_plots_per_day} plots.
    cut A1          Cut trees. A load of wood pays for a day, once labor runs out.
    sluice          Let {dams.sluice_load} units of mud through the dam, if there is one: {dams.sluice_cost} days.
    undo            Take back this year's orders.
    undo C5         Take back this year's planting, fencing and cutting on a plot.
    next, next 3    Let a year pass, or several.
    look, look B    Draw the shore.
    survey B        List each plot's height, shelter, trees and wood.
    storm           See what the next great storm would do to today's shore.
    history         See how the forests have moved, year by year.
    rules           Read about the species, the mud and the waves.
    quit            Leave the game.
    Plots go like A7, A7-9, ABC7 or A7 B9. You can type p, f, n, l and a, r, c.

    (R) grown red  r young  !R! ailing  # fence  = creek  * ponded  -- never dry
    "wet %" is a plot's time underwater, and "suits" is what can be planted there.
    """
}

fn species_row(kind: Species) -> Text {
  columns = [
    "{kind.driest}-{kind.wettest}%",
    "{kind.years_to_grow} years",
    "{kind.drag}%",
    "{kind.grip}",
    "{kind.wood}",
  ]

  (kind.name.pad_end(8) + columns.map(column => column.pad_end(12)).join("")).trim_end()
}

// What comes down a coast's river in a year, before any dam.
fn river_range(coast: Coast) -> Text {
  lean = rivers.came_down(coast, leanest_on_bay)
  rich = rivers.came_down(coast, richest_on_bay)
  "{lean.with_commas()} to {rich.with_commas()}"
}

pub fn rules() -> Text {
  """
    species underwater  grown in    slows waves mud grip    wood
    {Species.all.map(kind => species_row(kind)).join("\n")}

    TREES  Seedlings are judged at the year's end, after the sea and mud have moved.
    They need their range and calm water, which a fence or a forest farther out
    gives. A stand out of its range ails for {shore.max_stress} years, weaker and worth less each
    year, and then dies. Grown, healthy stands sometimes seed the plot next to them.

    MUD  The strips share one supply, and what one plot traps no other can have.
    Wet plots with roots or a fence trap the most, and starve those behind them.
    Every 2 cm of mud is one point less underwater. Waves scour bare plots.

    FENCES  One lasts {shore.fence_life} years, and stands where the tide covers up to {works.deepest_fence}% of the
    time. Use it to raise a flat until apple can grow there. Surges go over it.
    With no trees or seedlings on its plot, it has no grip on mud where the tide
    alone covers under {mud.driest_lone_fence}% of the time. It still calms waves and stops scour.

    CREEKS  Higher ground to seaward ponds the water behind it. A creek drains those
    plots. It brings muddier water, but a drained plot is underwater for less time,
    and can gain less mud. The trees along a creek lose a tenth of their drag, and
    creeks silt up every third year, by one plot from the inland end.

    STORMS  Waves run straight up a strip, so each ward has only its own forest.
    A great storm comes every {storms.great_storm_interval} years, each worse than the last, and lesser ones
    come unannounced. Storm waves over {meters(storms.wrecking_wave)} m tear out fences and trees under three
    years old. Warnings count the great storm, but no lesser one. Lost homes mean
    less labor, and unused labor is gone at the year's end.

    COASTS  Start the game with --coast NAME to choose one. Only the ground, the old
    trees and the river differ. A unit of mud is a millimeter on one plot.
    bay    The default, with old forest. Its river brings {river_range(:bay)} a year.
    delta  Bare, and 30 cm lower than the bay. Its river brings {river_range(:delta)}.
    ponds  Bare, with plots 1-7 dug 20 cm lower, behind a bank 70 cm higher on plot
           8. Its river brings {river_range(:ponds)}.
    dam    The bay's shore and the bay's river, with a dam between them.

    THE DAM  It starts empty, and holds back {dams.yearly_catch.with_commas()} units a year, so only {leanest_on_bay - dams.yearly_catch} to {richest_on_bay - dams.yearly_catch}
    go on. Each sluice costs {dams.sluice_cost} days, and sends {dams.sluice_load} units that the dam holds from
    earlier years on with this year's river only. You can sluice more than once.
    """
}
