// Laws of a caller's own, which several files of tests use.

import flowstep { Law }

// A density and its flux. A table is straight between these.
pub type Measurement = (F64, F64)

pub fn measured(points: List<Measurement>) -> Law {
  Law {
    flux: measured_flux(_, points),
    wave_speed: measured_slope(_, points),
    max_density: points[points.size - 1].0,
  }
}

fn measurement_below(density: F64, points: [Measurement]) -> Int {
  var below = 0
  while points[below + 1].0 < density { below += 1 }
  below
}

pub fn measured_slope(density: F64, points: List<Measurement>) -> F64 {
  below = measurement_below(density, points)
  (points[below + 1].1 - points[below].1) / (points[below + 1].0 - points[below].0)
}

pub fn measured_flux(density: F64, points: List<Measurement>) -> F64 {
  below = points[measurement_below(density, points)]
  below.1 + (density - below.0) * measured_slope(density, points)
}

pub const two_crests: List<Measurement> = [
  (0.0, 0.0),
  (20.0, 20.0),
  (50.0, 5.0),
  (80.0, 20.0),
  (100.0, 0.0),
]

pub const one_crest: List<Measurement> = [
  (0.0, 0.0),
  (20.0, 20.0),
  (40.0, 10.0),
  (90.0, 10.0),
  (100.0, 0.0),
]
