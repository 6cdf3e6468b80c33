// The proof that a great storm does no worse than its year's forecast. The program never runs it.
part of forecast

// This holds of the year that `next` really runs, whatever its river brings.
pub fn no_great_storm_beats_its_forecast(state: Game, index: StripIndex) -> ProofOnly<Bool> {
  require state.ending() is none, state.year() % 10 == 0
  claim result

  at_risk = trial_landfall(state, index).homes_lost
  var later = state
  report = later.advance()
  spec lean = mud.settled_strip(game.under_risen_sea(state), game.leanest_on_coast(state), index)
  spec settled = mud.settled_strip(game.under_risen_sea(state), report.budget.river, index)
  prove game.after_mud(state.shore.strips[index], later.shore.strips[index]) == settled
  proof waves.sheltered_path_is_calmer(
    lean.plots,
    settled.plots,
    trial_storm(state, later.shore.sea),
  )
  proof_only(state.shore.strips[index].homes - later.shore.strips[index].homes <= at_risk)
}
