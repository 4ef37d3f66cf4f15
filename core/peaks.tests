import math { pi }

test "every hump is found" {
  peaks = find(0.0, 4.0 * pi - 2.0, x => x.sin())
  expect peaks.size == 2
  expect (peaks[0].at - 0.5 * pi).abs() < 1e-6 and (peaks[1].at - 2.5 * pi).abs() < 1e-6
  expect peaks.all(peak => (peak.height - 1.0).abs() < 1e-12)
}

test "a slope peaks at its end, and a level at its start" {
  expect find(1.0, 3.0, x => x) == [Point { at: 3.0, height: 3.0 }]
  expect find(1.0, 3.0, x => -x) == [Point { at: 1.0, height: -1.0 }]
  expect find(1.0, 3.0, _ => 7.0) == [Point { at: 1.0, height: 7.0 }]
  expect find(2.0, 2.0, x => x) == [Point { at: 2.0, height: 2.0 }]
}

test "a corner is found, even beside an end" {
  corner = each(0.001, 0.3, 0.999)
  [peak] = find(0.0, 1.0, x => -(x - corner).abs()) else panic("there's one peak")
  expect (peak.at - corner).abs() < 1e-10
}

test "a small hump is found before a long flat stretch" {
  [peak] = find(0.0, 1e4, x => max(x * (2.0 - x), 0.0)) else panic("there's one peak")
  expect (peak.height - 1.0).abs() < 1e-12
}

test "the function is only called within the range" (start: u32, length: u32, rises: Bool) {
  low = F64(start) / 7.0
  high = low + F64(length) / 3e9
  _ = find(low, high, x => {
    expect low <= x <= high
    if rises { x } else { -x }
  })
}
