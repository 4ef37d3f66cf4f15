// Generated rows of stretches, which are checked for the harms that must never happen.

import flowstep { Boundary, RowSnapshot, Stepper }
import ./setups { Edge, Row, Setup, amounts_in }

// The units that have gone right, less those that have gone left, where each stretch begins and
// where the last one ends.
fn net_crossings(snapshot: RowSnapshot, is_ring: Bool) -> List<Int> {
  joins = snapshot.counts.map(count => count.rightward - count.leftward)
  if is_ring { return [joins[joins.size - 1]] + joins }
  ledger = snapshot.ledger
  [ledger.left.inflow - ledger.left.outflow] + joins + [ledger.right.outflow - ledger.right.inflow]
}

test "each stretch's books balance, no count falls and no cap is passed" (row: Row) {
  var stepper = row.start()
  loop {
    before = stepper.row_snapshot()
    step = stepper.step_toward(7.3 * row.crossing_time()) else break
    after = stepper.row_snapshot()
    expect after.amounts.all(amount => amount >= 0)
    crossed = net_crossings(after, row.ends is none)
    for at, setup in row.setups() {
      expect amounts_in(row.setups(), at, after.amounts).sum()
        == setup.amounts().sum() + crossed[at] - crossed[at + 1]
    }

    for join, count in after.counts {
      rightward = count.rightward - before.counts[join].rightward
      leftward = count.leftward - before.counts[join].leftward
      expect min(rightward, leftward) == 0
      cap = row.cap(join) else continue
      expect F64(rightward + leftward) < cap * (step.to - step.from) + 1.0
      expect F64(count.rightward - count.leftward).abs() <= cap * step.to + 0.6
    }
  }

  expect stepper.time == 7.3 * row.crossing_time()
}

test "a join never overfills a road or a bed" (row: Row) {
  closed = Row { ..row, ends: row.ends.map(_ => (Edge.closed, Edge.closed)) }
  var stepper = closed.start()
  while stepper.step_toward(20.0 * row.crossing_time()) is not none {
    for at, setup in row.setups() {
      if setup.shape is :drift | :ripples { continue }
      jam = 100 * setup.one_percent() + setup.slack()
      expect amounts_in(row.setups(), at, stepper.amounts()).all(amount => amount <= jam)
    }
  }
}

test "a row of one stretch runs just as its cells do alone" (
  setup: Setup,
  left: Edge,
  right: Edge,
) {
  boundary = each(Boundary.ring, :ends(setup.end(left), setup.end(right)))
  var alone = setup.start(boundary)
  var row = Stepper.of_row([setup.stretch()], boundary, flowstep.Options {
    ..setup.options(),
    cell_width: 7.0,
  })

  for _ in 0..8 {
    expect row.step_toward(10.0) == alone.step_toward(10.0) and row.snapshot() == alone.snapshot()
  }
}
