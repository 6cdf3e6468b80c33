// The state of one game, and how it begins and ends. Only its parts, orders.stet and years.stet,
// can change it.
part orders, years, specs/game

import random
import ./coasts { Coast }
import ./dams { Dam, Passage, mud_behind }
import ./forest
import ./ledgers { Ledger, blank_ledger, wood_cut_in }
import ./mud
import ./purses { Purse }
import ./rivers { BayRiver, leanest_on_bay, richest_on_bay }
import ./shore { Plot, PlotIndex, SeaLevel, Shore, Strip, StripIndex, plot_count, strip_count }
import ./storms { Landfall }
import ./waves { Swell }
import ./works { Job }

pub const last_year = 30
pub const homes_needed = 40

pub type Years = Int where 0 <= it <= last_year

pub type Game {
  pub readonly seed: u32,
  pub readonly coast: Coast,
  pub readonly years_passed: Years = 0,
  pub readonly shore: Shore,
  pub readonly purse: Purse,
  pub readonly dam: Dam?,
  pub readonly ledger: Ledger = blank_ledger,
}
  claim (@dam is not none) == (@coast == :dam)

  // Wood is spent only once labor has run out, and all of this year's is in hand or spent.
  claim @purse.wood_spent == 0 or @purse.labor == 0
  claim @purse.wood + @purse.wood_spent >= wood_cut_in(@ledger)

pub type Ending = saved | abandoned

// The rise quickens, from one centimeter in the first year to two and a half in the last.
pub fn sea_after(years: Years) -> SeaLevel { 10 * years + years * years / 4 }

fn yearly_labor(shore: Shore) -> Size { 6 + shore.homes() / 10 }

pub fn Game.new(seed: u32, coast: Coast = :bay) -> Game {
  claim result.seed == seed and result.coast == coast and mud_behind(result.dam) == 0
  claim result.ledger == blank_ledger and result.purse.wood_spent == 0

  var rng = random.stream(seed, 0)
  shore = coast.reshape(Shore.new(edit rng))
  dam: Dam? = if coast == :dam { Dam.new() } else { none }
  Game { seed, coast, purse: Purse { labor: yearly_labor(shore), wood: 0 }, shore, dam }
}

// The year that the player is giving orders for.
pub fn Game.year(self) -> Int { @years_passed + 1 }

pub fn Game.ending(self) -> Ending? {
  spec homes = @shore.strips[0].homes + @shore.strips[1].homes + @shore.strips[2].homes
  claim (result == :abandoned) == (homes < 40)
  claim (result == :saved) == (homes >= 40 and @years_passed == 30)

  if @shore.homes() < homes_needed {
    :abandoned
  } else if @years_passed == last_year {
    :saved
  } else {
    none
  }
}
