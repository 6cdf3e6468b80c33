// The terms of the claims on a session. The program runs none of this.
part of session

// The game after the job has been ordered on each of these plots in turn.
spec fn after_work(state: Game, job: Job, places: [Place]) -> Game {
  last = places.last() else return state
  game.after_order(after_work(state, job, places[..places.size - 1]), job, last.strip, last.at)
}

// The game after each of these plots has been taken back in turn.
spec fn after_taking_back(state: Game, start: Shore, places: [Place]) -> Game {
  last = places.last() else return state
  earlier = after_taking_back(state, start, places[..places.size - 1])
  game.after_take_back(earlier, start, last.strip, last.at)
}

// The plot has work from this year, and with its refund the village has the wood that was cut
// there.
spec fn can_take_back(state: Game, place: Place) -> Bool {
  state.ledger[place.strip][place.at] is some(work)
    and state.purse.labor + state.purse.wood + work.cost >= work.wood_cut
}

// Taking the plot back would leave the village as much labor and wood, or more.
spec fn frees_means(state: Game, place: Place) -> Bool {
  state.ledger[place.strip][place.at] is some(work) and work.cost >= work.wood_cut
}
