// What a law does over the range of densities that's present.

import ./curve { Inflections }
import ./law { Law, checked_flux, checked_speed, is_limit_at }
import ./peaks { Point }
import ./problem { Problem }

pub data State { density: F64, flux: F64 }

// The crests, troughs and inflections are those of the flux.
pub type Survey { crests: List<Point>, troughs: List<Point>, pub readonly inflections: Inflections }

// The closer samples go down to this part of a unit in a cell, since a jammed cell may hold less
// than one.
pub const finest_part = 0.001

// Here and below, `unit` is the density of a single unit.
pub fn Survey.new(law: Law, low: F64, high: F64, unit: F64) -> Survey fails Problem {
  samples = peaks.sample(low, high, finest_part * unit, density => checked_flux(law, density))
  crests = peaks.find(samples, density => checked_flux(law, density))
  depths = peaks.find(upside_down(samples), density => -checked_flux(law, density))
  Survey { crests, troughs: upside_down(depths), inflections: curve.inflections(samples, unit) }
}

fn upside_down(points: [Point]) -> List<Point> {
  points.map(point => Point { at: point.at, height: -point.height })
}

// The greatest flux in either direction.
pub fn Survey.largest_flux(self) -> F64 {
  var largest = 0.0
  for crest in @crests { largest = max(largest, crest.height) }
  for trough in @troughs { largest = max(largest, -trough.height) }
  largest
}

// Godunov's flux, which is the exact flow across a jump between two states. It's the least flux on
// the way up from the left density to the right one, or the greatest on the way down.
pub fn Survey.flux_across(self, left: State, right: State) -> F64 {
  if left.density <= right.density {
    var least = min(left.flux, right.flux)
    for trough in @troughs {
      if left.density < trough.at < right.density { least = min(least, trough.height) }
    }

    return least
  }

  var greatest = max(left.flux, right.flux)
  for crest in @crests {
    if right.density < crest.at < left.density { greatest = max(greatest, crest.height) }
  }

  greatest
}

// Whether no wave is faster than `speed`, at 65 evenly spaced densities from `low` to `high`.
pub spec fn is_limit_between(speed: F64, law: Law, low: F64, high: F64) -> Bool {
  every part in 0..=64 { is_limit_at(speed, law, peaks.place(low, high, part)) }
}

pub fn fastest_between(law: Law, low: F64, high: F64, unit: F64) -> F64 fails Problem {
  claim if succeeds { result >= 0.0 and is_limit_between(result, law, low, high) }

  samples = peaks.sample(low, high, finest_part * unit, density => checked_speed(law, density))
  found = peaks.find(samples, density => checked_speed(law, density))
  var fastest = 0.0
  for at, peak in found {
    invariant fastest >= 0.0 and every done in 0..at { found[done].height <= fastest }

    fastest = max(fastest, peak.height)
  }

  fastest
}
