import math { pi }

fn peaks_of(low: F64, high: F64, f: fn(F64) -> Height) -> List<Point> {
  find(sample(low, high, 0.001, x => f(x)), x => f(x))
}

test "every hump is found" {
  peaks = peaks_of(0.0, 4.0 * pi - 2.0, x => x.sin())
  expect peaks.size == 2
  expect (peaks[0].at - 0.5 * pi).abs() < 1e-6 and (peaks[1].at - 2.5 * pi).abs() < 1e-6
  expect peaks.all(peak => (peak.height - 1.0).abs() < 1e-12)
}

test "a slope peaks at its end, and a level at its start" {
  expect peaks_of(1.0, 3.0, x => x) == [Point { at: 3.0, height: 3.0 }]
  expect peaks_of(1.0, 3.0, x => -x) == [Point { at: 1.0, height: -1.0 }]
  expect peaks_of(1.0, 3.0, _ => 7.0) == [Point { at: 1.0, height: 7.0 }]
  expect peaks_of(2.0, 2.0, x => x) == [Point { at: 2.0, height: 2.0 }]
}

test "a corner is found, even beside an end" {
  corner = each(0.001, 0.3, 0.999)
  [peak] = peaks_of(0.0, 1.0, x => -(x - corner).abs()) else panic("there's one peak")
  expect (peak.at - corner).abs() < 1e-10
}

test "a small hump is found before a long flat stretch" {
  [peak] = peaks_of(0.0, 1e4, x => max(x * (2.0 - x), 0.0)) else panic("there's one peak")
  expect (peak.height - 1.0).abs() < 1e-12
}

test "the function is only called within the range" (start: u32, length: u32, rises: Bool) {
  low = F64(start) / 7.0
  high = low + F64(length) / 3e9
  _ = peaks_of(low, high, x => {
    expect low <= x <= high
    if rises { x } else { -x }
  })
}

test "no sample is half as high again as the one before, down to the finest" (
  start: u16,
  bits: u8,
) {
  low = F64(start) / 7.0
  samples = sample(low, low + F64(1.2).powi(bits), 0.001, x => x)
  for at in 1..samples.size {
    expect samples[at - 1].at < samples[at].at < 1.5 * max(samples[at - 1].at, 0.001)
  }
}
