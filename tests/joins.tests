// Generated rows of stretches, which are checked for the harms that must never happen.

import flowstep { Boundary, RowSnapshot, Stepper }
import ./setups { Edge, Row, Setup }

fn amounts_in(row: Row, stretch: Int, amounts: [Int]) -> List<Int> {
  sizes = row.setups().map(setup => setup.amounts().size)
  amounts[sizes[..stretch].sum()..sizes[..=stretch].sum()]
}

// The units that have gone right, less those that have gone left, where each stretch begins and
// where the last one ends.
fn net_crossings(snapshot: RowSnapshot, is_ring: Bool) -> List<Int> {
  joins = snapshot.counts.map(count => count.rightward - count.leftward)
  if is_ring { return [joins[joins.size - 1]] + joins }
  ledger = snapshot.ledger
  [ledger.left.inflow - ledger.left.outflow] + joins + [ledger.right.outflow - ledger.right.inflow]
}

test "each stretch's books balance, no count falls and no cap is passed" (row: Row) {
  var stepper = row.start()
  loop {
    before = stepper.row_snapshot()
    step = stepper.step_toward(7.3 * row.crossing_time()) else break
    after = stepper.row_snapshot()
    expect after.amounts.all(amount => amount >= 0)
    crossed = net_crossings(after, row.ends is none)
    for at, setup in row.setups() {
      expect amounts_in(row, at, after.amounts).sum()
        == setup.amounts().sum() + crossed[at] - crossed[at + 1]
    }

    for join, count in after.counts {
      rightward = count.rightward - before.counts[join].rightward
      leftward = count.leftward - before.counts[join].leftward
      expect min(rightward, leftward) == 0
      cap = row.cap(join) else continue
      expect F64(rightward + leftward) < cap * (step.to - step.from) + 1.0
      expect F64(count.rightward - count.leftward).abs() <= cap * step.to + 0.6
    }
  }

  expect stepper.time == 7.3 * row.crossing_time()
}

// Checks a few steps against each stretch's waves, at every density that it's sure to span before
// the step or after it. Fractions can put a cell a unit from its amount.
fn expect_stable_steps(row: Row, tick: F64? = none) {
  var stepper = row.start(tick)
  for _ in 0..5 {
    before = stepper.snapshot().amounts
    step = stepper.step_toward(10.0) else return
    for at, setup in row.setups() {
      held = (amounts_in(row, at, before) + amounts_in(row, at, stepper.amounts())).sorted()
      (low, high) = (F64(held[0] + 1), F64(held[held.size - 1] - 1))
      if low > high { continue }
      law = setup.law()
      for part in 0..=300 {
        speed = law.wave_speed((low + (high - low) * F64(part) / 300.0) / setup.cell_width()).abs()
        expect speed * (step.to - step.from) / setup.cell_width()
          <= F64(setup.courant) / 10.0 + 1e-9
        expect speed <= step.fastest_wave + 1e-9
      }
    }
  }
}

test "no wave in any stretch outruns a step" (row: Row) { expect_stable_steps(row) }

test "no tick lets a wave outrun a step" (row: Row) {
  expect_stable_steps(row, tick: each(0.3, 1.0, 4.0) * row.crossing_time())
}

// A drawn row nearly always has a fast wave of its own, which hides any that a join starts.
test "a join sets the step when the stretches themselves are level and slow" {
  (shape, level) = each((setups.Shape.traffic, 50), (:sediment, 18), (:ripples, 31))
  road = Setup {
    first: 50,
    rest: [50, 50],
    scale: 4,
    shape: :traffic,
    runs_left: each(false, true),
    width: each(3, 25),
    courant: 9,
    limiter: none,
  }

  expect_stable_steps(Row {
    first: road,
    second: Setup { ..road, first: level, rest: [level, level], shape, width: each(3, 25) },
    rest: [],
    longest: each(1, 3),
    is_one_way: true,
    ends: if each(false, true) { (Edge.open, Edge.open) } else { none },
    caps: [each(none, 0, 5), none, none, none],
  })
}

test "a step allows for the wave that a join starts when a pump leaves it short" {
  // The wide cell of drift offers just what the road can carry, but the pump takes much of that.
  road = Setup {
    first: 50,
    rest: List.filled(each(0, 2), 50),
    scale: 4,
    shape: :traffic,
    runs_left: each(false, true),
    width: each(10, 20, 30),
    courant: each(5, 9),
    limiter: none,
  }

  (supply, pump) =
    (Setup { ..road, first: 750 / road.width, rest: [], shape: :drift, width: 30 }, Edge.feed(-128))
  expect_stable_steps(Row {
    first: if road.runs_left { road } else { supply },
    second: if road.runs_left { supply } else { road },
    rest: [],
    longest: 3,
    is_one_way: true,
    ends: if road.runs_left { (Edge.open, pump) } else { (pump, Edge.open) },
    caps: [none; 4],
  })
}

test "a join never overfills a road or a bed" (row: Row) {
  closed = Row { ..row, ends: row.ends.map(_ => (Edge.closed, Edge.closed)) }
  var stepper = closed.start()
  while stepper.step_toward(20.0 * row.crossing_time()) is not none {
    for at, setup in row.setups() {
      if setup.shape is :drift | :ripples { continue }
      jam = 100 * setup.one_percent() + setup.slack()
      expect amounts_in(row, at, stepper.amounts()).all(amount => amount <= jam)
    }
  }
}

test "a row of one stretch runs just as its cells do alone" (
  setup: Setup,
  left: Edge,
  right: Edge,
) {
  boundary = each(Boundary.ring, :ends(setup.end(left), setup.end(right)))
  var alone = setup.start(boundary)
  var row = Stepper.of_row([setup.stretch()], boundary, flowstep.Options {
    ..setup.options(),
    cell_width: 7.0,
  })

  for _ in 0..8 {
    expect row.step_toward(10.0) == alone.step_toward(10.0) and row.snapshot() == alone.snapshot()
  }
}
