// A dam across the river, which holds back most of its mud.

pub const yearly_catch = 1000

// The most that a game's 30 years can bring to a dam.
pub type Stored = Int where 0 <= it <= 30 * yearly_catch

pub type Dam { pub readonly held: Stored = 0 }

// What a year's river did at the dam, and what the dam holds after it.
pub data Passage { came_down: Size, went_on: Size, held: Stored }

pub fn Dam.new() -> Dam { Dam {} }

// The mud that would go on this year, if this much came down.
pub fn Dam.outflow(self, came_down: Size) -> Size {
  require came_down >= yearly_catch

  came_down - yearly_catch
}

pub fn Dam.pass_year(edit self, came_down: Size) -> Passage {
  require came_down >= yearly_catch

  went_on = @outflow(came_down)
  @held += yearly_catch
  Passage { came_down, went_on, held: @held }
}
