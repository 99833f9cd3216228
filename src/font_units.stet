// Distances as the designer gives and reads them: tolerances, gaps and reported deviations.

// In font units, to the thousandth.
pub type Distance = Decimal(3)

pub fn in_units(distance: Distance) -> F64 { F64(distance.units) / 1000.0 }
