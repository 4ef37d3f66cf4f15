// What a law does over the range of densities that's present.

import ./law { Law, checked_flux, checked_speed, is_limit_at }
import ./peaks { Point }
import ./problem { Problem }

pub data State { density: F64, flux: F64 }

// The crests and troughs are those of the flux. It inflects if it curves both up and down, and does
// so again if it changes between those more than once.
pub type Survey {
  crests: List<Point>,
  troughs: List<Point>,
  pub readonly inflects: Bool,
  pub readonly inflects_again: Bool,
}

// The closer samples go down to this part of a unit in a cell, since a jammed cell may hold less
// than one.
pub const finest_part = 0.001

// Here and below, `unit` is the density of a single unit.
pub fn Survey.new(law: Law, low: F64, high: F64, unit: F64) -> Survey fails Problem {
  samples = peaks.sample(low, high, finest_part * unit, density => checked_flux(law, density))
  crests = peaks.find(samples, density => checked_flux(law, density))
  depths = peaks.find(upside_down(samples), density => -checked_flux(law, density))
  bends = List.filled_by(samples.size - 2, i => bend(samples[i], samples[i + 1], samples[i + 2]))
  Survey {
    crests,
    troughs: upside_down(depths),
    inflects: curves_both_ways(samples, bends),
    inflects_again: changes_of_curve(samples, bends, unit) > 1,
  }
}

fn upside_down(points: [Point]) -> List<Point> {
  points.map(point => Point { at: point.at, height: -point.height })
}

// Here and below, there's a bend for each sample but the first and the last.
fn curves_both_ways(samples: [Point], bends: [F64]) -> Bool {
  rounding = rounding_in(samples)
  bends.any(size => size > rounding) and bends.any(size => size < -rounding)
}

// Each bend is judged at its own density, so that the vast flux of one dense cell can't hide it.
// Noise in a caller's formula mustn't cost a run its sharp fronts, so a bend also has to be more
// than the steepest slope adds in a millionth of a unit, and in a billionth of the way there.
fn changes_of_curve(samples: [Point], bends: [F64], unit: F64) -> Int {
  steepest = steepest_slope(samples)
  var changes = 0, last_bend = 0.0
  for at, size in bends {
    after = samples[at + 2]
    rounding = 1e-12 * max(after.height.abs(), steepest * after.at)
    noise = steepest * (1e-6 * unit + 1e-9 * (after.at - samples[0].at))
    if size.abs() <= rounding + noise { continue }
    if last_bend < 0.0 < size or size < 0.0 < last_bend { changes += 1 }
    last_bend = size
  }

  changes
}

fn steepest_slope(samples: [Point]) -> F64 {
  var steepest = 0.0
  for at in 1..samples.size {
    rise = (samples[at].height - samples[at - 1].height).abs()
    run = samples[at].at - samples[at - 1].at
    if rise > steepest * run { steepest = rise / run }
  }

  steepest
}

// Twice the height by which the line from `before` to `after` passes above `here`.
fn bend(before: Point, here: Point, after: Point) -> F64 {
  if before.at == after.at { return 0.0 }
  share = (here.at - before.at) / (after.at - before.at)
  2.0 * (before.height + share * (after.height - before.height) - here.height)
}

// More than rounding could add to a flux. The density is rounded too, and that's the larger part
// where the flux is small but steep, as it is close to a jam.
fn rounding_in(samples: [Point]) -> F64 {
  first = samples[0]
  last = samples[samples.size - 1]
  slope = if first.at < last.at { (last.height - first.height) / (last.at - first.at) } else { 0.0 }
  var largest = slope.abs() * last.at
  for sample in samples { largest = max(largest, sample.height.abs()) }
  1e-12 * largest
}

// The greatest flux in either direction.
pub fn Survey.largest_flux(self) -> F64 {
  var largest = 0.0
  for crest in @crests { largest = max(largest, crest.height) }
  for trough in @troughs { largest = max(largest, -trough.height) }
  largest
}

// Godunov's flux, which is the exact flow across a jump between two states. It's the least flux on
// the way up from the left density to the right one, or the greatest on the way down.
pub fn Survey.flux_across(self, left: State, right: State) -> F64 {
  if left.density <= right.density {
    var least = min(left.flux, right.flux)
    for trough in @troughs {
      if left.density < trough.at < right.density { least = min(least, trough.height) }
    }

    return least
  }

  var greatest = max(left.flux, right.flux)
  for crest in @crests {
    if right.density < crest.at < left.density { greatest = max(greatest, crest.height) }
  }

  greatest
}

// Whether no wave is faster than `speed`, at 65 evenly spaced densities from `low` to `high`.
pub spec fn is_limit_between(speed: F64, law: Law, low: F64, high: F64) -> Bool {
  every part in 0..=64 { is_limit_at(speed, law, peaks.place(low, high, part)) }
}

pub fn fastest_between(law: Law, low: F64, high: F64, unit: F64) -> F64 fails Problem {
  claim if succeeds { result >= 0.0 and is_limit_between(result, law, low, high) }

  samples = peaks.sample(low, high, finest_part * unit, density => checked_speed(law, density))
  found = peaks.find(samples, density => checked_speed(law, density))
  var fastest = 0.0
  for at, peak in found {
    invariant fastest >= 0.0 and every done in 0..at { found[done].height <= fastest }

    fastest = max(fastest, peak.height)
  }

  fastest
}
