// Close to the crest of the flux, waves are slow while the flow is at its greatest. A step can then
// be so long that the last bit of a flow is worth many units.

import flowstep { Boundary, Law, Stepper }

fn expect_no_wiggles(start: [Int], take law: Law, boundary: Boundary, target: F64, slack: Int) {
  low = start.min() else panic("there's a cell")
  high = start.max() else panic("there's a cell")
  var road = Stepper(start, law, boundary)
  while road.steps < 300 and road.step_toward(target) is not none {
    expect road.amounts().all(amount => low - slack <= amount <= high + slack)
  }
}

test "a nearly level road at capacity stays nearly level" {
  (capacity, target) = each((500_000_000, 1e10), (500_000_000_000_000, 1e4))
  start = [0, 1, 7, 2].map(extra => capacity + extra)
  expect_no_wiggles(start, Law.traffic(1.0, 2.0 * F64(capacity)), :ring, target, 1)
}

test "a ring at capacity runs on, though more goes round it than an Int can count" {
  var road = Stepper(List.filled(2, 50_000_000_000_000), Law.traffic(1.0, 1e14), :ring)
  road.advance_to(400_000.0)
  expect road.amounts() == List.filled(2, 50_000_000_000_000)
}
