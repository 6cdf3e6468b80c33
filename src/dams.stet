// A dam across the river, which holds back most of its mud until the village sluices it on.

pub const yearly_catch = 1000
pub const sluice_load = 500
pub const sluice_cost = 4

// The most that a game's 30 years can bring to a dam.
pub type Stored = Int where 0 <= it <= 30 * yearly_catch

// `held` is from earlier years, and `sluiced` will go on with this year's river.
pub type Dam { pub readonly held: Stored = 0, pub readonly sluiced: Stored = 0 }
  claim @held % sluice_load == 0

pub table Refusal | reason: Str {
  no_dam          | "This coast has no dam."
  no_mud          | "The dam holds no mud."
  cannot_pay      | "Not enough labor or wood to open the sluice."
}

// What a year's river did at the dam, and what the dam holds after it.
pub data Passage { came_down: Size, went_on: Size, held: Stored }

// The mud that has come down and hasn't gone on yet.
pub spec fn mud_behind(dam: Dam?) -> Int {
  some(present) = dam else return 0
  present.held + present.sluiced
}

pub fn Dam.new() -> Dam { Dam {} }

// The mud that would go on this year, if this much came down.
pub fn Dam.outflow(self, came_down: Size) -> Size {
  require came_down >= yearly_catch

  came_down - yearly_catch + @sluiced
}

// Mud comes and goes in whole loads, so a dam that holds any has enough.
pub fn Dam.sluice(edit self) {
  proved require @held > 0

  @held -= sluice_load
  @sluiced += sluice_load
}

pub fn Dam.pass_year(edit self, came_down: Size) -> Passage {
  require came_down >= yearly_catch

  went_on = @outflow(came_down)
  @held += yearly_catch
  @sluiced = 0
  Passage { came_down, went_on, held: @held }
}
