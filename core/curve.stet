// Counts how often a flux changes between curving up and curving down.

import ./peaks { Point }

pub type Inflections = zero | one | several

// Rounding adds less than this part of a flux.
const rounding_part = 1e-12

// Noise in a caller's formula may be worth this part of a unit, and this part of the range below.
const noise_part_of_unit = 1e-6
const noise_part_of_range = 1e-9

// `samples` are of the flux, in order, and `unit` is the density of a single unit.
//
// The two counts ignore different bends, and neither tolerance is always the larger. Several
// inflections cost a run its sharp fronts, and missing them can merge two shocks. So that count
// ignores noise in the formula, but judges each bend at its own density, where the vast flux of one
// dense cell can't hide it. One inflection costs little sharpness, so that count takes any bend
// that isn't rounding in the range as a whole, even if the range is too narrow for the other count.
pub fn inflections(samples: [Point], unit: F64) -> Inflections {
  bends = List.filled_by(samples.size - 2, i => bend(samples[i], samples[i + 1], samples[i + 2]))
  (low, steepest) = (samples[0].at, steepest_slope(samples))
  if sign_changes(bends, at => noise_near(samples[at + 2], low, steepest, unit)) > 1 {
    return :several
  }

  rounding = rounding_across(samples)
  if sign_changes(bends, _ => rounding) > 0 { :one } else { :zero }
}

// Twice the height by which the line from `before` to `after` passes above `here`.
fn bend(before: Point, here: Point, after: Point) -> F64 {
  if before.at == after.at { return 0.0 }
  share = (here.at - before.at) / (after.at - before.at)
  2.0 * (before.height + share * (after.height - before.height) - here.height)
}

// A bend counts only if it's larger than the tolerance for its place in the list.
fn sign_changes(bends: [F64], tolerance: fn(Int) -> F64) -> Int {
  var changes = 0, last_bend = 0.0
  for at, size in bends {
    is_new_way = last_bend <= 0.0 < size or size < 0.0 <= last_bend
    if is_new_way and size.abs() > tolerance(at) {
      if last_bend != 0.0 { changes += 1 }
      last_bend = size
    }
  }

  changes
}

// More than rounding and a noisy formula could add to the flux at one sample.
fn noise_near(sample: Point, low: F64, steepest: F64, unit: F64) -> F64 {
  rounding = rounding_part * max(sample.height.abs(), steepest * sample.at)
  rounding + steepest * (noise_part_of_unit * unit + noise_part_of_range * (sample.at - low))
}

fn steepest_slope(samples: [Point]) -> F64 {
  var steepest = 0.0
  for at in 1..samples.size {
    rise = (samples[at].height - samples[at - 1].height).abs()
    run = samples[at].at - samples[at - 1].at
    if rise > steepest * run { steepest = rise / run }
  }

  steepest
}

// More than rounding could add to the flux at any sample. The density is rounded too, and that's
// the larger part where the flux is small but steep, as it is close to a jam.
fn rounding_across(samples: [Point]) -> F64 {
  first = samples[0]
  last = samples[samples.size - 1]
  slope = if first.at < last.at { (last.height - first.height) / (last.at - first.at) } else { 0.0 }
  var largest = slope.abs() * last.at
  for sample in samples { largest = max(largest, sample.height.abs()) }
  rounding_part * largest
}
