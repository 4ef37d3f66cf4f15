// Close to the crest of the flux, waves are slow while the flow is at its greatest. A step can then
// be so long that the last bit of a flow is worth many units.

import flowstep { Boundary, Law, Stepper, Stretch }
import ./helpers { highest, lowest }

fn expect_no_wiggles(start: [Int], take law: Law, boundary: Boundary, target: F64, slack: Int) {
  (low, high) = (lowest(start), highest(start))
  halves = [Stretch { amounts: start[..2], law }, Stretch { amounts: start[2..], law }]
  var road = if each(false, true) {
    Stepper.of_row(halves, boundary)
  } else {
    Stepper(start, law, boundary)
  }

  while road.steps < 300 and road.step_toward(target) is not none {
    // Nothing holds the level between open ends, so it drifts by the last digit of what has passed.
    // So does a cell beside a join, whose flux is rounded apart from the one at its other side.
    passed = max(
      road.ledger().outflow(),
      road.counts().map(count => count.rightward + count.leftward).max() else 0,
    )
    allowed = slack + passed / 1_000_000_000_000_000
    expect road.amounts().all(amount => low - allowed <= amount <= high + allowed)
  }
}

test "a nearly level road at capacity stays nearly level" {
  (capacity, target) = each((500_000_000, 1e10), (500_000_000_000_000, 1e4))
  start = [0, 1, 7, 2].map(extra => capacity + extra)
  expect_no_wiggles(start, Law.traffic(1.0, 2.0 * F64(capacity)), :ring, target, 1)
}

test "a ring at capacity runs on, though more goes round it than an Int can count" {
  var road = Stepper(List.filled(2, 50_000_000_000_000), Law.traffic(1.0, 1e14), :ring)
  road.advance_to(400_000.0)
  expect road.amounts() == List.filled(2, 50_000_000_000_000)
}

// A row within `spread` digits of the crest, where a cell holds a count of `magnitude` digits.
data NearCrest {
  offsets: [i8; 5],
  spread: Int where 0 <= it <= 9,
  magnitude: Int where 3 <= it <= 16,
  is_road: Bool,
  runs_left: Bool,
  is_ring: Bool,
  time_digits: Int where 0 <= it <= 20,
}

test "no row near the crest grows wiggles, whatever its size and however long it runs" (
  row: NearCrest,
) {
  crest = 10.pow(row.magnitude)
  start =
    row.offsets.map(offset => crest + Int(offset) * 10.pow(min(row.spread, row.magnitude - 3)))
  speed = if row.runs_left { -1.3 } else { 0.7 }
  law = if row.is_road {
    Law.traffic(speed, 2.0 * F64(crest))
  } else {
    Law.sediment(speed, 5.65 * F64(crest), 4.65)
  }

  // A float has about 16 digits, so a larger count is itself rounded.
  slack = 1 + crest / 500_000_000_000_000
  boundary = if row.is_ring { Boundary.ring } else { :ends(:open, :open) }
  expect_no_wiggles(start, law, boundary, F64(10.0).powi(row.time_digits), slack)
}
