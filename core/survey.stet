// What a law does over the range of densities that's present.

import ./law { Law, checked_flux, checked_speed, is_limit_at }
import ./peaks { Point }
import ./problem { Problem }

pub data State { density: F64, flux: F64 }

// The crests and troughs are those of the flux, which inflects if it curves both up and down.
pub type Survey { crests: List<Point>, troughs: List<Point>, pub readonly inflects: Bool }

pub fn Survey.new(law: Law, low: F64, high: F64) -> Survey fails Problem {
  crests = peaks.find(low, high, density => checked_flux(law, density))
  depths = peaks.find(low, high, density => -checked_flux(law, density))
  troughs = depths.map(depth => Point { at: depth.at, height: -depth.height })
  samples = peaks.sample(low, high, density => checked_flux(law, density))
  Survey { crests, troughs, inflects: curves_both_ways(samples) }
}

fn curves_both_ways(samples: [Point]) -> Bool {
  fluxes = samples.map(sample => sample.height)
  rounding = rounding_in(samples)
  bends = List.filled_by(fluxes.size - 2, i => fluxes[i] - 2.0 * fluxes[i + 1] + fluxes[i + 2])
  bends.any(bend => bend > rounding) and bends.any(bend => bend < -rounding)
}

// More than rounding could add to a flux. The density is rounded too, and that's the larger part
// where the flux is small but steep, as it is close to a jam.
fn rounding_in(samples: [Point]) -> F64 {
  first = samples[0]
  last = samples[samples.size - 1]
  slope = if first.at < last.at { (last.height - first.height) / (last.at - first.at) } else { 0.0 }
  var largest = slope.abs() * last.at
  for sample in samples { largest = max(largest, sample.height.abs()) }
  1e-12 * largest
}

// Godunov's flux, which is the exact flow across a jump between two states. It's the least flux on
// the way up from the left density to the right one, or the greatest on the way down.
pub fn Survey.flux_across(self, left: State, right: State) -> F64 {
  if left.density <= right.density {
    var least = min(left.flux, right.flux)
    for trough in @troughs {
      if left.density < trough.at < right.density { least = min(least, trough.height) }
    }

    return least
  }

  var greatest = max(left.flux, right.flux)
  for crest in @crests {
    if right.density < crest.at < left.density { greatest = max(greatest, crest.height) }
  }

  greatest
}

// Whether no wave is faster than `speed`, at 65 evenly spaced densities from `low` to `high`.
pub spec fn is_limit_between(speed: F64, law: Law, low: F64, high: F64) -> Bool {
  low == high or every part in 0..=64 { is_limit_at(speed, law, peaks.place(low, high, part)) }
}

pub fn fastest_between(law: Law, low: F64, high: F64) -> F64 fails Problem {
  claim if succeeds { result >= 0.0 and is_limit_between(result, law, low, high) }

  found = peaks.find(low, high, density => checked_speed(law, density))
  var fastest = 0.0
  for at, peak in found {
    invariant fastest >= 0.0 and every done in 0..at { found[done].height <= fastest }

    fastest = max(fastest, peak.height)
  }

  fastest
}
