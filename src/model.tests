// The shore's rules, worked out the slow way. Tests judge the game by these, so they must never
// call the game's own functions or read its constants.
import ./shore { Strip }
import ./species { Species }

pub fn flooding(strip: Strip, at: Int, sea: Int) -> Int {
  ground = strip.plots[at].ground
  tidal = max(sea + 1000 - ground, 0) / 20
  var pond = 0
  if tidal > 0 and not strip.plots[at].has_creek {
    while strip.plots[at..].any(bank => bank.ground >= ground + 10 * (pond + 1)) { pond += 1 }
  }

  min(tidal + pond, 100)
}

pub fn suits(kind: Species, percent: Int) -> Bool {
  match kind {
    :apple => 40 <= percent <= 60
    :red => 24 <= percent <= 44
    :cedar => 6 <= percent <= 28
  }
}
