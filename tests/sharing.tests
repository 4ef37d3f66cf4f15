// A cell that's drawn on from both sides, and hasn't enough, favors neither.

import flowstep { Boundary, End, JoinCount, Law, Options, Stepper }
import ./helpers { pipe, rightward, whole_cells }

// The cells at `time`, and what has gone out at the left and at the right.
fn drained(amounts: [Int], speed: F64, ends: Boundary, time: F64) -> (List<Int>, Int, Int) {
  run = flowstep.solve(amounts, Law.drift(speed), ends, [time], Options { courant: 1.0 })
  (run.snapshots[0].amounts, run.ledger.left.outflow, run.ledger.right.outflow)
}

test "two pumps share a tank by their rates" {
  expect drained([100], 0.0, :ends(:feed(-10.0), :feed(-30.0)), 2.0) == ([20], 20, 60)
  expect drained([100], 0.0, :ends(:feed(-10.0), :feed(-30.0)), 10.0) == ([0], 25, 75)
  expect drained([100], 0.0, :ends(:feed(-30.0), :feed(-10.0)), 10.0) == ([0], 75, 25)
}

test "pumps that ask for more than can be counted share by their rates too" {
  expect drained([100], 0.0, :ends(:feed(-1e18), :feed(-3e18)), 100.0) == ([0], 25, 75)
}

test "a pump shares its cell with the law, at either end" {
  expect drained([100, 0], 1.0, :ends(:feed(-25.0), :closed), 1.0) == ([0, 80], 20, 0)
  expect drained([0, 100], -1.0, :ends(:closed, :feed(-25.0)), 1.0) == ([80, 0], 0, 20)
}

test "a pump shares its cell with an open end" {
  expect drained([100], 1.0, :ends(:feed(-25.0), :open), 1.0) == ([0], 20, 80)
}

test "a pump that asks for more than can be counted still leaves the law its share" {
  (fifth, pump) = (1 << 59, End.feed(-20.0 * F64(1 << 59)))
  expect drained([5 * fifth, 0], 1.0, :ends(pump, :closed), 1.0) == ([0, fifth], 4 * fifth, 0)
  expect drained([0, 5 * fifth], -1.0, :ends(:closed, pump), 1.0) == ([fifth, 0], 0, 4 * fifth)
}

test "a share's fraction is carried forward, and what a side didn't get isn't owed" {
  var tank = Stepper([0], Law.drift(0.0), :ends(:closed, :closed))
  for _ in 0..8 {
    tank.set_ends(:closed, :feed(1.0))
    tank.advance_to(tank.time + 1.0)
    expect tank.amounts() == [1]
    tank.set_ends(:feed(-10.0), :feed(-30.0))
    tank.advance_to(tank.time + 1.0)
    expect tank.amounts() == [0]
  }

  expect tank.ledger().left.outflow == 2 and tank.ledger().right.outflow == 6
}

// Between 0 and 100, this flows left at up to 100 and right at up to 300.
fn two_way_flux(density: F64) -> F64 {
  if density < 50.0 {
    0.16 * density * (density - 50.0)
  } else {
    0.48 * (density - 50.0) * (100.0 - density)
  }
}

test "a law that overdraws a cell on both sides shares it, inside a row or on a ring" {
  // It reports no waves, so it takes one long step.
  law = Law { ..Law.drift(0.0), flux: two_way_flux }
  row = flowstep.solve([0, 100, 0], law, :ends(:closed, :closed), [1.0])
  expect row.snapshots[0].amounts == [25, 0, 75]
  expect flowstep.solve([100, 0, 0], law, :ring, [1.0]).snapshots[0].amounts == [0, 75, 25]
  expect flowstep.solve([0, 0, 100], law, :ring, [1.0]).snapshots[0].amounts == [75, 25, 0]
}

// A pump's rate is its weight times 2 to the power of `strength`. As the time doubles, first one
// and then both ask for more than can be counted, and the strongest for more than a float can hold.
data TwoPumps {
  held: Int where it >= 0,
  left_weight: Int where 1 <= it <= 1 << 50,
  right_weight: Int where 1 <= it <= 1 << 50,
  strength: Int where 0 <= it <= 970,
}

test "two pumps of any strength get what they ask for, or else share by it" (case: TwoPumps) {
  scale = F64(2.0).powi(each(0, case.strength))
  time = F64(2.0).powi(each(0..66))
  (left, right) = (F64(case.left_weight), F64(case.right_weight))
  ends = Boundary.ends(:feed(-left * scale), :feed(-right * scale))
  (amounts, out_left, out_right) = drained([case.held], 0.0, ends, time)

  per_weight = min(scale * time, F64(case.held) / (left + right))
  for (got, due) in [(out_left, left * per_weight), (out_right, right * per_weight)] {
    expect (F64(got) - due).abs() <= 0.501 + 1e-15 * due
  }

  if (left + right) * scale * time > F64(case.held) { expect amounts == [0] }
}

test "a pump of any strength shares its cell with a join" {
  fifth = each(20, 1 << 59)
  pump = End.feed(-20.0 * F64(fifth))
  var east =
    Stepper.of_row([pipe([5 * fifth], 1.0), pipe([0], 1.0)], :ends(pump, :closed), whole_cells)
  east.advance_to(1.0)
  expect east.amounts() == [0, fifth] and east.counts() == rightward([fifth])

  var west =
    Stepper.of_row([pipe([0], -1.0), pipe([5 * fifth], -1.0)], :ends(:closed, pump), whole_cells)
  west.advance_to(1.0)
  expect west.amounts() == [fifth, 0] and west.counts() == [JoinCount { leftward: fifth }]
}

test "a very strong pump leaves nothing to a join, on either side" {
  (held, rate) = each((1_000_000_000_000, 1e50), (1_000_000_000_000_000_000, 1e100))
  east = Stepper.of_row([pipe([held], 1.0), pipe([0], 1.0)], :ends(:feed(-rate), :closed))
  west = Stepper.of_row([pipe([0], -1.0), pipe([held], -1.0)], :ends(:closed, :feed(-rate)))
  var (run, pump_is_left) = each((east, true), (west, false))
  run.advance_to(0.5)
  expect run.amounts() == [0, 0] and run.counts() == [JoinCount {}]
  expect (if pump_is_left { run.ledger().left } else { run.ledger().right }).outflow == held
}

// The pump's rate is 2 to the power of `strength`, and the cell holds `digits` digits.
data PumpAndJoin {
  lead: Int where 1 <= it <= 9,
  digits: Int where 1 <= it <= 19,
  strength: Int where 0 <= it <= 1023,
  is_capped: Bool,
}

test "a pump of any strength and a join share by what they ask for, on either side" (
  case: PumpAndJoin,
) {
  held = case.lead * 10.pow(case.digits - 1)
  pump = F64(2.0).powi(case.strength)
  way = each(1.0, -1.0)
  (near, far) = (pipe([held], way), pipe([0, 0], way))
  var run = if way > 0.0 {
    Stepper.of_row([near, far], :ends(:feed(-pump), :closed))
  } else {
    Stepper.of_row([far, near], :ends(:closed, :feed(-pump)))
  }

  join = if case.is_capped { F64(held) / 8.0 } else { F64(held) }
  if case.is_capped { run.set_cap(0, join) }
  run.advance_to(0.5)

  per_rate = min(0.5, F64(held) / (pump + join))
  crossed = run.counts()[0].rightward + run.counts()[0].leftward
  for (got, due) in [(run.ledger().outflow(), pump * per_rate), (crossed, join * per_rate)] {
    expect (F64(got) - due).abs() <= 0.501 + 1e-15 * due
  }
}
