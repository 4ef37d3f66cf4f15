// Finds the peaks of a function that can only be called. A law needs this twice: its fastest wave
// and its greatest flow can each lie between the densities that the cells hold.

import ./problem { Problem }

// Two peaks that are closer than one of these parts of the range may be taken for one.
const parts = 64

// Each round leaves 62% of the bracket, so these leave a ten-billionth of it.
const narrowing_rounds = 48

const golden_fraction = 0.6180339887498949

pub type Height = F64 where not it.is_nan()
pub data Point { at: F64, height: Height }

// The places that claims say are looked at, for `part` from 0 to 64.
pub spec fn place(low: F64, high: F64, part: Int) -> F64 {
  require 0 <= part <= 64

  if part == 0 { low } else if part == 64 { high } else { low + (high - low) * (F64(part) / 64.0) }
}

// Calls `f` at evenly spaced places from `low` to `high`.
pub fn sample(low: F64, high: F64, f: fn(F64) -> Height fails Problem) -> List<Point>
    fails Problem {
  claim if succeeds {
    result.size == 65 and every part, point in result {
      f(place(low, high, part)) returns height and identical(point.height, height)
    }
  }

  List.filled_by(parts + 1, part => {
    between = low + (high - low) * (F64(part) / F64(parts))
    at = if part == 0 { low } else if part == parts { high } else { between }
    Point { at, height: f(at) }
  })
}

spec fn reach(peaks: [Point], height: F64) -> Bool {
  any peak in peaks { height <= peak.height }
}

// Returns the local maxima from `low` to `high`, including any at the ends. It never calls `f`
// outside that range, where a law may not be defined.
pub fn find(low: F64, high: F64, f: fn(F64) -> Height fails Problem) -> List<Point> fails Problem {
  // At none of the places is `f` higher than the highest peak.
  claim if succeeds and low != high {
    every part in 0..=64 {
      f(place(low, high, part)) returns height and reach(result, height)
    }
  }

  if low == high { return [Point { at: low, height: f(low) }] }
  samples = sample(low, high, f)
  var peaks = List<Point>()
  for part, here in samples {
    // Each sample so far is no higher than a peak, or is on the way up to the next one.
    invariant every done in 0..part {
      reach(peaks, samples[done].height)
        or (part <= parts
          and samples[done].height <= samples[part - 1].height < samples[part].height)
    }

    before = samples[max(part - 1, 0)]
    after = samples[min(part + 1, parts)]
    if (part == 0 or here.height > before.height) and here.height >= after.height {
      peaks.push(higher(here, narrow(before.at, after.at, f)))
    }
  }

  peaks
}

// A golden-section search. A tie goes to the lower density, since laws tend to be flat above some
// greatest one.
fn narrow(low: F64, high: F64, f: fn(F64) -> Height fails Problem) -> Point fails Problem {
  var from = low, to = high
  var lower = probe(to, from, f), upper = probe(from, to, f)
  for _ in 0..narrowing_rounds {
    if lower.height >= upper.height {
      to = upper.at
      upper = lower
      lower = probe(to, from, f)
    } else {
      from = lower.at
      lower = upper
      upper = probe(from, to, f)
    }
  }

  higher(lower, upper)
}

fn probe(from: F64, toward: F64, f: fn(F64) -> Height fails Problem) -> Point fails Problem {
  at = from + (toward - from) * golden_fraction
  Point { at, height: f(at) }
}

fn higher(a: Point, b: Point) -> Point {
  if a.height >= b.height { a } else { b }
}
