// What the game tells the player about itself.
import ./game
import ./works

pub fn introduction(seed: u32) -> Text {
  """
    WALKING THE MANGROVES SEAWARD (seed {seed})

    The sea is rising against your village. Keep {game.homes_needed} of its homes standing for {game.last_year} years.
    Mangroves break storm waves and trap mud, but the mud lifts them out of the
    tides that they need. Follow them with drier species, and walk the wet ones out.

    The village is on the left. To begin, try: plant red C3-5, then fence C8, then
    next. Type help for the commands.
    """
}

pub fn help() -> Text {
  """
    plant red A7-9  Plant apple, red or cedar: {works.planting_cost} days of labor a plot.
    fence B12       Build a brush fence, which calms waves and traps mud: {works.fence_cost} days.
    creek B3        Open a creek from the sea to a plot: a day for {works.creek_plots_per_day} plots.
    cut A1          Cut trees. A load of wood pays for a day, once labor runs out.
    next, next 3    Let a year pass, or several.
    look, look B    Draw the shore.
    quit            Leave the game.
    Plots go like A7, A7-9, ABC7 or A7 B9. You can type p, f, n, l and a, r, c.

    (R) grown red   r young   !R! ailing   # fence   * ponded   -- never dry
    "wet %" is a plot's time underwater, and "suits" is what can be planted there.
    """
}
