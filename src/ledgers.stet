// This year's planting, fencing and cutting, plot by plot, so that a plot can be taken back.
import ./shore { PlotIndex, StripIndex, plot_count, strip_count }

// The running total of one plot's work.
pub data PlotTotal { cost: Size = 0, wood_cut: Size = 0 }

// A plot has a total only if there's been work there.
pub type Ledger = [[PlotTotal?; plot_count]; strip_count]

pub const blank_ledger: Ledger = [[none; plot_count]; strip_count]

pub fn record(edit ledger: Ledger, index: StripIndex, at: PlotIndex, cost: Size, wood_cut: Size) {
  so_far = ledger[index][at] else PlotTotal {}
  ledger[index][at] = PlotTotal { cost: so_far.cost + cost, wood_cut: so_far.wood_cut + wood_cut }
}

pub spec fn wood_cut_in(ledger: Ledger) -> Int {
  ledger.sum(row => row.sum(work => work?.wood_cut else 0))
}
