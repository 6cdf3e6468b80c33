// Simple shores for the tests of every module.
import ./shore { Ground, Plot, Shore, Stand, Strip, plot_count, strip_count }
import ./species { Species }

pub fn flat_strip(ground: Ground) -> Strip { Strip { plots: [Plot { ground }; plot_count] } }

pub fn flat_shore(ground: Ground) -> Shore { Shore { strips: [flat_strip(ground); strip_count] } }

pub fn grown(species: Species) -> Stand { Stand { species, age: 10 } }
