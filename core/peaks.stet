// Finds the peaks of a function that can only be called. A law needs this twice: its fastest wave
// and its greatest flow can each lie between the densities that the cells hold.

import ./problem { Problem }

// Two peaks that are closer than one of these parts of the range may be taken for one.
const parts = 64

// Each round leaves 62% of the bracket, so these leave a ten-billionth of it.
const narrowing_rounds = 48

const golden_fraction = 0.6180339887498949

pub data Point { at: F64, height: F64 }

// Calls `f` at evenly spaced places from `low` to `high`.
pub fn sample(low: F64, high: F64, f: fn(F64) -> F64 fails Problem) -> List<Point> fails Problem {
  List.filled_by(parts + 1, part => {
    at = if part == parts { high } else { low + (high - low) * (F64(part) / F64(parts)) }
    Point { at, height: f(at) }
  })
}

// Returns the local maxima from `low` to `high`, including any at the ends. It never calls `f`
// outside that range, where a law may not be defined.
pub fn find(low: F64, high: F64, f: fn(F64) -> F64 fails Problem) -> List<Point> fails Problem {
  if low == high { return [Point { at: low, height: f(low) }] }
  samples = sample(low, high, f)
  var peaks = List<Point>()
  for part, here in samples {
    before = samples[max(part - 1, 0)]
    after = samples[min(part + 1, parts)]
    if (part == 0 or here.height > before.height) and here.height >= after.height {
      peaks.push(higher(here, narrow(before.at, after.at, f)))
    }
  }

  peaks
}

// A golden-section search. A tie goes to the lower density, since laws tend to be flat above some
// greatest one.
fn narrow(low: F64, high: F64, f: fn(F64) -> F64 fails Problem) -> Point fails Problem {
  var from = low, to = high
  var lower = probe(to, from, f), upper = probe(from, to, f)
  for _ in 0..narrowing_rounds {
    if lower.height >= upper.height {
      to = upper.at
      upper = lower
      lower = probe(to, from, f)
    } else {
      from = lower.at
      lower = upper
      upper = probe(from, to, f)
    }
  }

  higher(lower, upper)
}

fn probe(from: F64, toward: F64, f: fn(F64) -> F64 fails Problem) -> Point fails Problem {
  at = from + (toward - from) * golden_fraction
  Point { at, height: f(at) }
}

fn higher(a: Point, b: Point) -> Point {
  if a.height >= b.height { a } else { b }
}
