// The three mangroves, from the pioneer at the water's edge to the timber tree at the back.

pub type Percent = Int where 0 <= it <= 100

// `driest` and `wettest` bound the share of time underwater that a species tolerates. The last
// three columns are for a grown, healthy stand: the percent that it takes off a wave, its pull on
// the mud, and the loads of wood that it yields.
pub table Species | letter: Str | driest: Percent | wettest: Percent | years_to_grow: Int
    | drag: Percent | grip: Percent | wood: Int {
  apple | "A" | 40 | 60 | 4 | 8  | 50 | 3
  red   | "R" | 24 | 44 | 6 | 14 | 70 | 5
  cedar | "C" | 6  | 28 | 8 | 11 | 40 | 9
}

pub fn Species.tolerates(self, flooding: Percent) -> Bool { @driest <= flooding <= @wettest }

// The ranges leave no gap, so ground that outgrows one species is ready for the next.
claim every flooding in 6..=60 {
  any species: Species { species.tolerates(flooding) }
}
