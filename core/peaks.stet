// Finds the peaks of a function that can only be called. A law needs this twice: its fastest wave
// and its greatest flow can each lie between the densities that the cells hold.

// Two peaks that are closer than one of these parts of the range may be taken for one.
const parts = 64

// One dense cell can stretch the range until all that a law does lies in its first part. So the
// lowest parts get more samples, each this many times as high as the one before.
const growth = 1.2

// Each round leaves 62% of the bracket, so these leave a ten-billionth of it.
const narrowing_rounds = 48

const golden_fraction = 0.6180339887498949

pub type Height = F64 where not it.is_nan()
pub data Point { at: F64, height: Height }

// The places that claims say are looked at, for `part` from 0 to 64.
pub spec fn place(low: F64, high: F64, part: Int) -> F64 {
  require 0 <= part <= 64

  if part == 0 { low } else if part == 64 { high } else { low + (high - low) * (F64(part) / 64.0) }
}

// Calls `f` from `low` to `high`, in order: at the evenly spaced places, and between any two that
// are far apart for their size, as far down as `finest`.
pub fn sample<E>(low: F64, high: F64, finest: F64, f: fn(F64) -> Height fails E) -> List<Point>
    fails E {
  claim if succeeds {
    every part in 0..=64 {
      f(place(low, high, part)) returns height and any_as_high_as(result, height)
    }
  }

  var samples: List<Point> = [Point { at: low, height: f(low) }]
  for part in 1..parts + 1 {
    at = if part == parts { high } else { low + (high - low) * (F64(part) / F64(parts)) }

    // These stop well short of `at`, since a tie between two close samples would pass for a peak.
    var extra = max(samples[samples.size - 1].at * growth, finest)
    while extra * growth < at {
      samples.push(Point { at: extra, height: f(extra) })
      extra *= growth
    }

    samples.push(Point { at, height: f(at) })
  }

  samples
}

spec fn any_as_high_as(points: [Point], height: F64) -> Bool {
  any point in points { height <= point.height }
}

// Returns the local maxima that these samples of `f` lead to, including any at the ends. It never
// calls `f` outside their range, where a law may not be defined.
pub fn find<E>(samples: [Point], f: fn(F64) -> Height fails E) -> List<Point> fails E {
  // No sample is higher than the highest peak.
  claim if succeeds {
    every point in samples { any_as_high_as(result, point.height) }
  }

  var peaks = List<Point>()
  for at, here in samples {
    // Each sample so far is no higher than a peak, or is on the way up to the next one.
    invariant every done in 0..at {
      any_as_high_as(peaks, samples[done].height)
        or (at < samples.size
          and samples[done].height <= samples[at - 1].height < samples[at].height)
    }

    before = samples[max(at - 1, 0)]
    after = samples[min(at + 1, samples.size - 1)]
    if (at == 0 or here.height > before.height) and here.height >= after.height {
      peaks.push(higher(here, narrow(before.at, after.at, f)))
    }
  }

  peaks
}

// A golden-section search. A tie goes to the lower density, since laws tend to be flat above some
// greatest one.
fn narrow<E>(low: F64, high: F64, f: fn(F64) -> Height fails E) -> Point fails E {
  var from = low, to = high
  var lower = probe(to, from, f), upper = probe(from, to, f)
  for _ in 0..narrowing_rounds {
    if lower.height >= upper.height {
      to = upper.at
      upper = lower
      lower = probe(to, from, f)
    } else {
      from = lower.at
      lower = upper
      upper = probe(from, to, f)
    }
  }

  higher(lower, upper)
}

fn probe<E>(from: F64, toward: F64, f: fn(F64) -> Height fails E) -> Point fails E {
  at = from + (toward - from) * golden_fraction
  Point { at, height: f(at) }
}

fn higher(a: Point, b: Point) -> Point {
  if a.height >= b.height { a } else { b }
}
