// The mud that comes down each year's river. Every coast's river goes up and down with the bay's.
import ./coasts { Coast }

pub const leanest_on_bay = 1100
pub const richest_on_bay = 1500

pub type BayRiver = Int where leanest_on_bay <= it <= richest_on_bay

// What comes down a coast's river, before any dam, if the bay's brings this much.
pub fn came_down(coast: Coast, on_bay: BayRiver) -> Size { on_bay + coast.extra_mud }
