// How a quantity moves: the caller's own law, or one of three common ones.

import ./problem { Problem }

// Both functions take a density, in units per length.
pub data Law {
  // The units that flow to the right in one unit of time.
  flux: fn(F64) -> F64,

  // The slope of the flux. Its sign is ignored, and too high a speed only shortens the steps.
  wave_speed: fn(F64) -> F64,

  // If this is stated, neither function is called below 0 or above it, and anything denser takes
  // their answers at it. It doesn't limit what a cell holds.
  max_density: F64? = none,
}

pub spec fn Law.is_valid(self) -> Bool {
  if @max_density is some(greatest) { 0.0 < greatest < F64.infinity() }
}

pub fn Law.check(self) fails Problem {
  if @max_density is some(greatest) { check_max_density(greatest) }
}

// Everything moves at one speed, as dye does in a pipe.
pub fn Law.drift(speed: F64) -> Law fails Problem {
  if not speed.is_finite() { fail :bad_setting(:speed) }
  Law { flux: drift_flux(_, speed), wave_speed: drift_wave_speed(_, speed) }
}

fn drift_flux(density: F64, speed: F64) -> F64 { speed * density }
fn drift_wave_speed(_density: F64, speed: F64) -> F64 { speed }

// Greenshields' law: cars go at `speed` on an empty road, and slow evenly to a stop at
// `max_density`.
pub fn Law.traffic(speed: F64, max_density: F64) -> Law fails Problem {
  check_crowding(speed, max_density)
  Law {
    flux: traffic_flux(_, speed, max_density),
    wave_speed: traffic_wave_speed(_, speed, max_density),
  }
}

fn traffic_flux(density: F64, speed: F64, max_density: F64) -> F64 {
  speed * density * (1.0 - fullness(density, max_density))
}

fn traffic_wave_speed(density: F64, speed: F64, max_density: F64) -> F64 {
  speed * (1.0 - 2.0 * fullness(density, max_density))
}

// Richardson and Zaki's law: a lone grain moves at `speed`, and others slow it by a factor of
// (1 - density / max_density) to the power of `exponent`, which is about 4.65 for fine sand.
pub fn Law.sediment(speed: F64, max_density: F64, exponent: F64) -> Law fails Problem {
  check_crowding(speed, max_density)
  if not (exponent.is_finite() and exponent >= 1.0) { fail :bad_setting(:exponent) }
  Law {
    flux: sediment_flux(_, speed, max_density, exponent),
    wave_speed: sediment_wave_speed(_, speed, max_density, exponent),
  }
}

fn sediment_flux(density: F64, speed: F64, max_density: F64, exponent: F64) -> F64 {
  speed * density * (1.0 - fullness(density, max_density)).pow(exponent)
}

fn sediment_wave_speed(density: F64, speed: F64, max_density: F64, exponent: F64) -> F64 {
  full = fullness(density, max_density)
  speed * (1.0 - full).pow(exponent - 1.0) * (1.0 - (exponent + 1.0) * full)
}

// An overfull cell counts as full, so that it stands still and doesn't flow backward.
fn fullness(density: F64, max_density: F64) -> F64 { min(density / max_density, 1.0) }

fn check_crowding(speed: F64, max_density: F64) fails Problem {
  if not speed.is_finite() { fail :bad_setting(:speed) }
  check_max_density(max_density)
}

fn check_max_density(max_density: F64) fails Problem {
  if not (max_density.is_finite() and max_density > 0.0) { fail :bad_setting(:max_density) }
}

// The density whose flux and wave speed this one takes.
spec fn counted_as(law: Law, density: F64) -> F64 {
  greatest = law.max_density else return density
  if 0.0 <= density <= greatest { density } else if density < 0.0 { 0.0 } else { greatest }
}

// The density to ask the law about. One that has overflowed can be NaN, and counts as too dense.
fn nearest_covered(law: Law, density: F64) -> F64 {
  claim if law.is_valid() and law.max_density is some(greatest) { 0.0 <= result <= greatest }

  greatest = law.max_density else return density
  if density < 0.0 { 0.0 } else if density <= greatest { density } else { greatest }
}

// The flux at a density that the run may never reach, where it needn't be finite.
pub fn unchecked_flux(law: Law, density: F64) -> F64 { law.flux(nearest_covered(law, density)) }

pub spec fn is_flux_at(flux: F64, law: Law, density: F64) -> Bool {
  if law.flux(counted_as(law, density)) returns answer { flux == answer }
}

pub fn checked_flux(law: Law, density: F64) -> F64 fails Problem {
  claim if succeeds { result == law.flux(counted_as(law, density)) }

  asked = nearest_covered(law, density)
  flux = law.flux(asked)
  if not flux.is_finite() { fail :bad_flux(asked) }
  flux
}

// Whether the wave at this density is no faster than `speed`. A caller's law may panic or loop
// there, which would stop the step too, and a term of a claim needs a value even so.
pub spec fn is_limit_at(speed: F64, law: Law, density: F64) -> Bool {
  if law.wave_speed(counted_as(law, density)) returns wave { wave.abs() <= speed }
}

// How fast a wave goes, in whichever direction.
pub fn checked_speed(law: Law, density: F64) -> F64 fails Problem {
  claim if succeeds { result >= 0.0 }
  claim if succeeds { result == law.wave_speed(counted_as(law, density)).abs() }

  asked = nearest_covered(law, density)
  speed = law.wave_speed(asked)
  if not speed.is_finite() { fail :bad_wave_speed(asked) }
  speed.abs()
}
