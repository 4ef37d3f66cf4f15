// Ends that set their own flow, and so can start waves that no cell holds yet.

import flowstep { Boundary, Crossings, End, Law, Ledger, Options, Solution, Stepper }
import ./helpers { tank }

test "dye piles up against a closed end" {
  var pipe = Stepper([4, 5, 6], Law.drift(-1.0), tank)
  pipe.advance_to(50.0)
  expect pipe.amounts() == [15, 0, 0] and pipe.ledger() == Ledger {}
}

test "a feed delivers its rate at either end" {
  var pipe = Stepper([0, 0, 0], Law.drift(0.0), :ends(:feed(2.5), :feed(0.3)))
  pipe.advance_to(10.0)
  expect pipe.amounts() == [25, 0, 3]
  expect pipe.ledger() == Ledger { left: Crossings { inflow: 25 }, right: Crossings { inflow: 3 } }
}

test "a feed into an empty pipe doesn't shorten the steps" {
  var pipe = Stepper([0, 0, 0], Law.drift(1.0), :ends(:feed(1e9), :open), Options { courant: 1.0 })
  pipe.advance_to(2.0)
  expect pipe.amounts() == [1_000_000_000, 1_000_000_000, 0] and pipe.steps == 2
}

test "a pump draws out only what there is" {
  var pipe = Stepper([7, 1, 7], Law.drift(0.0), :ends(:feed(-100.0), :feed(-0.2)))
  pipe.advance_to(10.0)
  expect pipe.amounts() == [0, 1, 5]
  expect pipe.ledger().left.outflow == 7 and pipe.ledger().right.outflow == 2
}

test "a pump that asks for more than an Int can count still draws what there is" {
  pipe = Boundary.ends(:feed(each(-1e18, -1e300)), :closed)
  run = flowstep.solve([5, 5, 5], Law.drift(0.0), pipe, [100.0])
  expect run.snapshots[0].amounts == [0, 5, 5] and run.ledger.outflow() == 5
}

// A pump's rate is 2 to the power of `strength`, and the time is 2 to the power of `wait`.
data Pumping {
  held: Int where it >= 0,
  strength: Int where 0 <= it <= 1023,
  wait: Int where 0 <= it <= 70,
  is_at_left: Bool,
}

test "a pump of any strength draws what it asks for, or else all that there is" (case: Pumping) {
  pump = End.feed(-F64(2.0).powi(case.strength))
  ends = if case.is_at_left { Boundary.ends(pump, :closed) } else { :ends(:closed, pump) }
  var pipe = Stepper([case.held], Law.drift(0.0), ends)
  pipe.advance_to(F64(2.0).powi(case.wait))

  power = case.strength + case.wait
  drawn = if power < 63 { min(1 << power, case.held) } else { case.held }
  expect pipe.amounts() == [case.held - drawn] and pipe.ledger().outflow() == drawn
}

test "once a pump keeps its cell dry, a stronger one makes no difference" (
  counts: [u8; 4],
  extra_digits: u8,
  is_at_left: Bool,
) {
  start = counts.map(count => Int(count))
  law = each(Law.drift(-0.6), Law.traffic(1.0, 256.0), Law.sediment(1.0, 256.0, 2.5))
  var runs = List<Solution>()
  for rate in [-1e15, -1e15 * F64(10.0).powi(extra_digits)] {
    ends = if is_at_left { Boundary.ends(:feed(rate), :open) } else { :ends(:open, :feed(rate)) }
    runs.push(flowstep.solve(start, law, ends, [1.0, 7.0]))
  }

  expect runs[0] == runs[1]
}

test "a feed's rate must be finite" {
  expect Stepper(
    [1],
    Law.drift(1.0),
    :ends(:open, :feed(each(F64.nan(), F64.infinity()))),
  ) fails :bad_setting(:feed)
}

// Unlike the built-in law, these have no waves above a jam, and no answer there.
fn flat_above_a_jam(density: F64) -> F64 {
  if density > 100.0 { 0.0 } else { 1.0 - density / 50.0 }
}

fn nan_above_a_jam(density: F64) -> F64 {
  if density > 100.0 { F64.nan() } else { 1.0 - density / 50.0 }
}

fn roads() -> List<Law> {
  road = Law.traffic(1.0, 100.0)
  [road, Law { ..road, wave_speed: flat_above_a_jam }, Law { ..road, wave_speed: nan_above_a_jam }]
}

test "a road at capacity queues at a closed end, and never passes a jam" {
  var road = Stepper(List.filled(20, 50), roads()[each(0..3)], :ends(:open, :closed))
  target = each(20.0, 1e300)
  while road.time < 20.0 {
    _ = road.step_toward(target)
    expect road.amounts().all(cars => 50 <= cars <= 100)
  }

  // The tail of the queue goes back half a cell in each unit of time.
  expect road.amounts()[..8].all(cars => cars == 50)
  expect road.amounts()[12..].all(cars => cars == 100)
}

test "a road at capacity empties from a closed end" {
  var road = Stepper(List.filled(20, 50), Law.traffic(1.0, 100.0), :ends(:closed, :open))
  road.advance_to(20.0)
  expect road.amounts()[..8].all(cars => cars == 0)
  expect road.amounts()[12..].all(cars => cars == 50) and road.ledger().outflow() == 500
  expect road.steps == 22
}

test "a feed that forces a cell past what its law covers fails" {
  var road = Stepper([100, 100], roads()[2], :ends(:feed(1.0), :closed))
  expect road.advance_to(10.0) fails :bad_wave_speed(_)
  expect road.amounts() == [100, 100]
}

test "sediment settles into a bed that's never overpacked" {
  var column = Stepper(List.filled(20, 150), Law.sediment(1.0, 600.0, 1.5), tank)
  while column.step_toward(400.0) is not none {
    expect column.amounts().all(grains => grains <= 600)
  }

  expect column.amounts()[..14].sum() == 0 and column.amounts()[15..].all(grains => grains >= 595)
}

test "a queue leaves at capacity while the light is green, and not while it's red" {
  var road = Stepper(List.filled(30, 100), Law.traffic(1.0, 100.0), tank)
  road.advance_to(5.0)
  road.set_ends(:closed, :reservoir(0.0))
  road.advance_to(15.0)
  road.set_ends(:closed, :closed)
  road.advance_to(40.0)
  expect road.ledger() == Ledger { right: Crossings { outflow: 250 } }
}

test "fractions outlast a change of ends" {
  var pipe = Stepper([0], Law.drift(0.0), tank)
  for _ in 0..8 {
    pipe.set_ends(:feed(0.25), :closed)
    pipe.advance_to(pipe.time + 1.0)
    pipe.set_ends(:closed, :closed)
    pipe.advance_to(pipe.time + 1.0)
  }

  expect pipe.amounts() == [2]
}

test "a bad end is refused, and so is any end for a ring" {
  var pipe = Stepper([3], Law.drift(1.0), tank)
  expect pipe.set_ends(:reservoir(-1.0), :open) fails :bad_setting(:reservoir)
  pipe.advance_to(9.0)
  expect pipe.amounts() == [3]

  var ring = Stepper([3], Law.drift(1.0), :ring)
  expect ring.set_ends(:open, :open) fails :ring_has_no_ends
}
