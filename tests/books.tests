// Drawn runs, whose books are checked after every step.

import flowstep { RowSnapshot }
import ./helpers { lowest }
import ./setups { Edge, Row, Setup, amounts_in }

test "with any ends, the books balance, no cell is negative and the time is met" (
  setup: Setup,
  left: Edge,
  right: Edge,
) {
  var stepper = setup.start(:ends(setup.end(left), setup.end(right)))
  total = stepper.amounts().sum()
  target = 7.3 * setup.cell_width()
  var time = 0.0
  while stepper.step_toward(target) is some(step) {
    expect step.from == time and time < step.to <= target
    time = step.to
    ledger = stepper.ledger()
    expect stepper.amounts().sum() == total + ledger.inflow() - ledger.outflow()
    expect lowest(stepper.amounts()) >= 0
    if left is :closed { expect ledger.left.inflow == 0 and ledger.left.outflow == 0 }
    if right is :closed {
      expect ledger.right.inflow == 0 and ledger.right.outflow == 0
    }
  }

  expect time == target
}

// The units that have gone right, less those that have gone left, where each stretch begins and
// where the last one ends.
fn net_crossings(snapshot: RowSnapshot, is_ring: Bool) -> List<Int> {
  joins = snapshot.counts.map(count => count.rightward - count.leftward)
  if is_ring { return [joins[joins.size - 1]] + joins }
  ledger = snapshot.ledger
  [ledger.left.inflow - ledger.left.outflow] + joins + [ledger.right.outflow - ledger.right.inflow]
}

test "each stretch's books balance, no count falls and no cap is passed" (row: Row) {
  var stepper = row.start()
  loop {
    before = stepper.row_snapshot()
    step = stepper.step_toward(7.3 * row.crossing_time()) else break
    after = stepper.row_snapshot()
    expect after.amounts.all(amount => amount >= 0)
    crossed = net_crossings(after, row.ends is none)
    for at, setup in row.setups() {
      expect amounts_in(row.setups(), at, after.amounts).sum()
        == setup.amounts().sum() + crossed[at] - crossed[at + 1]
    }

    for join, count in after.counts {
      rightward = count.rightward - before.counts[join].rightward
      leftward = count.leftward - before.counts[join].leftward
      expect min(rightward, leftward) == 0
      cap = row.cap(join) else continue
      expect F64(rightward + leftward) < cap * (step.to - step.from) + 1.0
      expect F64(count.rightward - count.leftward).abs() <= cap * step.to + 0.6
    }
  }

  expect stepper.time == 7.3 * row.crossing_time()
}
