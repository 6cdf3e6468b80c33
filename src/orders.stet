// The player's orders: a job on a plot, taking a plot back, and opening the sluice.
part of game

// What one job cost, and the wood that it yielded.
pub data Receipt { cost: Size, wood_cut: Size }

pub table TakeBackRefusal | reason: Str {
  no_work                 | "nothing planted, fenced or cut there this year"
  wood_is_spent           | "the wood cut there is already spent"
}

// Does one job on one plot.
pub fn Game.order(edit self, job: Job, index: StripIndex, at: PlotIndex) -> Receipt {
  spec strip = (old @shore).strips[index]
  spec means = (old @purse).labor + (old @purse).wood
  claim succeeds
    == (works.refusal(job, strip, at, old @shore.sea) is none
      and works.cost(job, strip, at) <= means)
  claim if fails { identical(self, old self) }
  claim if succeeds {
    result.cost == works.cost(job, strip, at)
      and @purse.labor + @purse.wood == means - result.cost + result.wood_cut
  }

  claim if @purse.wood < old @purse.wood { @purse.labor == 0 }
  claim if succeeds { @purse.labor == max(old @purse.labor - result.cost, 0) }
  claim if succeeds and job is not :cut { result.wood_cut == 0 }
  claim mud.volume(@shore) == mud.volume(old @shore)
  claim @shore.homes() == (old @shore).homes()

  // What's paid for is done, where it was ordered, and nothing else changes.
  claim if succeeds {
    every near, plot in strip.plots {
      @shore.strips[index].plots[near] == works.worked(plot, near, job, at)
    }
  }

  claim every other in 0..strip_count {
    other == index or @shore.strips[other] == (old @shore).strips[other]
  }

  claim @seed == old @seed and @years_passed == old @years_passed and @shore.sea == old @shore.sea
  claim @coast == old @coast and @dam == old @dam

  // All but a creek is added to its own plot's entry in the ledger, and to no other.
  spec so_far = (old @ledger)[index][at]
  claim if succeeds and job is not :creek {
    @ledger[index][at] is some(work)
      and work.cost == (so_far?.cost else 0) + result.cost
      and work.wood_cut == (so_far?.wood_cut else 0) + result.wood_cut
  }

  claim every other in 0..strip_count {
    every near in 0..plot_count {
      if job is :creek or other != index or near != at {
        @ledger[other][near] == (old @ledger)[other][near]
      }
    }
  }

  claim if succeeds {
    @purse.wood + @purse.wood_spent == old @purse.wood + old @purse.wood_spent + result.wood_cut
  }

  // No order gives a plot roots.
  claim every near, plot in @shore.strips[index].plots {
    if plot.has_roots() { plot.stand == strip.plots[near].stand }
  }

  if works.refusal(job, @shore.strips[index], at, @shore.sea) is some(reason) { fail reason }
  cost = works.cost(job, @shore.strips[index], at)
  if not @purse.can_pay(cost) { fail works.Refusal.cannot_pay }

  wood_cut = works.carry_out(job, edit @shore.strips[index], at)
  @purse.pay(cost)
  @purse.wood += wood_cut
  if job is not :creek { ledgers.record(edit @ledger, index, at, cost, wood_cut) }

  Receipt { cost, wood_cut }
}

// Takes back this year's planting, fencing and cutting on one plot. `start` is the shore as the
// year began.
pub fn Game.take_back(edit self, start: Shore, index: StripIndex, at: PlotIndex) {
  spec cost = (old @ledger)[index][at]?.cost else 0
  spec wood_cut = (old @ledger)[index][at]?.wood_cut else 0
  spec means = (old @purse).labor + (old @purse).wood
  spec first = start.strips[index].plots[at]
  claim succeeds == ((old @ledger)[index][at] is not none and means + cost >= wood_cut)
  claim if fails { identical(self, old self) }
  claim if succeeds {
    @ledger[index][at] is none
      and @shore.strips[index].plots[at] == Plot {
        ..(old @shore).strips[index].plots[at],
        stand: first.stand,
        fence_years: first.fence_years,
      }
  }

  // The price comes back and the wood goes. Since labor is spent first, these two fix both.
  claim if succeeds { @purse.labor + @purse.wood == means + cost - wood_cut }
  claim if succeeds {
    @purse.wood + @purse.wood_spent == old @purse.wood + old @purse.wood_spent - wood_cut
  }

  // Nothing else changes.
  claim every other in 0..strip_count {
    every near in 0..plot_count {
      if other != index or near != at {
        @shore.strips[other].plots[near] == (old @shore).strips[other].plots[near]
          and @ledger[other][near] == (old @ledger)[other][near]
      }
    }
  }

  claim every other in 0..strip_count {
    @shore.strips[other].homes == (old @shore).strips[other].homes
  }

  claim @shore.sea == old @shore.sea and mud.volume(@shore) == mud.volume(old @shore)
  claim identical(self, Game { ..old self, shore: @shore, purse: @purse, ledger: @ledger })

  work = @ledger[index][at] else fail TakeBackRefusal.no_work
  var purse = @purse
  purse.refund(work.cost)

  // The trees can't stand again while their wood pays for other work.
  if purse.wood < work.wood_cut { fail TakeBackRefusal.wood_is_spent }
  purse.wood -= work.wood_cut

  @purse = purse
  @ledger[index][at] = none
  edit plot = @shore.strips[index].plots[at]
  plot.stand = start.strips[index].plots[at].stand
  plot.fence_years = start.strips[index].plots[at].fence_years
}

// Sends one load of the dam's mud on with this year's river, and returns what the dam still holds.
pub fn Game.open_sluice(edit self) -> dams.Stored {
  spec held = (old @dam)?.held else 0
  spec means = (old @purse).labor + (old @purse).wood
  claim succeeds == (@coast == :dam and held > 0 and means >= 4)
  claim if fails { identical(self, old self) }
  claim if succeeds { result == held - 500 and @dam?.held == result }
  claim if succeeds {
    @purse.labor + @purse.wood == means - 4 and @purse.labor == max(old @purse.labor - 4, 0)
  }

  claim @purse.wood + @purse.wood_spent == old @purse.wood + old @purse.wood_spent

  // The mud is only set aside for this year's river, and nothing else changes.
  claim mud_behind(@dam) == mud_behind(old @dam)
  claim identical(self, Game { ..old self, purse: @purse, dam: @dam })

  edit dam = @dam else fail dams.Refusal.no_dam
  if dam.held == 0 { fail dams.Refusal.no_mud }
  if not @purse.can_pay(dams.sluice_cost) { fail dams.Refusal.cannot_pay }

  @purse.pay(dams.sluice_cost)
  dam.sluice()
  dam.held
}
