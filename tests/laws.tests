// Laws of a caller's own, which several files of tests use.

import flowstep { Law }

// A density and its flux. A table is straight between these.
pub type Measurement = (F64, F64)

pub fn measured(points: List<Measurement>) -> Law {
  Law {
    flux: measured_flux(_, points),
    wave_speed: measured_slope(_, points),
    max_density: points[points.size - 1].0,
  }
}

fn measurement_below(density: F64, points: [Measurement]) -> Int {
  var below = 0
  while points[below + 1].0 < density { below += 1 }
  below
}

pub fn measured_slope(density: F64, points: List<Measurement>) -> F64 {
  below = measurement_below(density, points)
  (points[below + 1].1 - points[below].1) / (points[below + 1].0 - points[below].0)
}

pub fn measured_flux(density: F64, points: List<Measurement>) -> F64 {
  below = points[measurement_below(density, points)]
  below.1 + (density - below.0) * measured_slope(density, points)
}

pub const two_crests: List<Measurement> = [
  (0.0, 0.0),
  (20.0, 20.0),
  (50.0, 5.0),
  (80.0, 20.0),
  (100.0, 0.0),
]

pub const one_crest: List<Measurement> = [
  (0.0, 0.0),
  (20.0, 20.0),
  (40.0, 10.0),
  (90.0, 10.0),
  (100.0, 0.0),
]

// Richardson and Zaki's formula has no value above 100, unless its exponent is whole.
pub fn settling_flux(density: F64, exponent: F64) -> F64 {
  density * (1.0 - density / 100.0).pow(exponent)
}

pub fn settling_speed(density: F64, exponent: F64) -> F64 {
  (1.0 - density / 100.0).pow(exponent - 1.0) * (1.0 - (exponent + 1.0) * density / 100.0)
}

pub fn settling(exponent: F64) -> Law {
  Law {
    flux: settling_flux(_, exponent),
    wave_speed: settling_speed(_, exponent),
    max_density: 100.0,
  }
}

pub fn within(density: F64, jam: F64) -> F64 {
  if not (0.0 <= density <= jam) { panic("the law was asked about a density outside its range") }
  density
}

fn strict_flux(density: F64) -> F64 { settling_flux(within(density, 100.0), 1.0) }
fn strict_speed(density: F64) -> F64 { settling_speed(within(density, 100.0), 1.0) }

pub fn strict_settling() -> Law {
  Law { flux: strict_flux, wave_speed: strict_speed, max_density: 100.0 }
}

// This is nearly a drift at speed 1, but near 0 it rounds to steps of a ten-billionth.
pub fn rounded_flux(density: F64) -> F64 { (density + 1e6) - 1e6 }
