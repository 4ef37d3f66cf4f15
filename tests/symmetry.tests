// A run agrees with its mirror image, and a ring with itself when it's turned.

import flowstep { Boundary, Crossings, End, JoinCount, Stepper, Stretch }
import ./helpers { at_time, is_near, road, turn }
import ./setups { Edge, Row, Setup }

fn swapped(boundary: Boundary) -> Boundary {
  if boundary is :ends(left, right) { :ends(right, left) } else { :ring }
}

fn mirror_stretch(setup: Setup) -> Stretch {
  Stretch {
    ..setup.stretch(),
    amounts: setup.amounts().reversed(),
    law: setup.law_with_speed(-setup.speed()),
  }
}

// The join that closes a ring is the last in both.
fn mirror_join(run: Stepper, join: Int) -> Int {
  stretch_count = run.counts().size + if run.boundary is :ring { 0 } else { 1 }
  (-2 - join).floor_mod(stretch_count)
}

fn expect_mirrored(take run: Stepper, take mirror: Stepper, crossing_time: F64) {
  for time in [0.4, 2.0, 7.3] {
    run.advance_to(time * crossing_time)
    mirror.advance_to(time * crossing_time)
    for cell, amount in mirror.amounts().reversed() { expect is_near(amount, run.amounts()[cell]) }
    for join, count in run.counts() {
      image = mirror.counts()[mirror_join(run, join)]
      expect is_near(count.rightward, image.leftward) and is_near(count.leftward, image.rightward)
    }

    expect_alike(run.ledger().left, mirror.ledger().right)
    expect_alike(run.ledger().right, mirror.ledger().left)
  }
}

fn expect_alike(end: Crossings, image: Crossings) {
  expect is_near(end.inflow, image.inflow) and is_near(end.outflow, image.outflow)
}

fn start_mirror_image(setup: Setup, boundary: Boundary) -> Stepper {
  image = mirror_stretch(setup)
  Stepper(image.amounts, image.law, swapped(boundary), setup.options())
}

test "a run and its mirror image agree, with any ends or on a ring" (
  setup: Setup,
  left: Edge,
  right: Edge,
) {
  boundary = each(Boundary.ring, :ends(setup.end(left), setup.end(right)))
  expect_mirrored(setup.start(boundary), start_mirror_image(setup, boundary), setup.cell_width())
}

test "a run and its mirror image agree, beside a pump of any strength" (
  setup: Setup,
  strength: u8,
  other: Edge,
) {
  pump = End.feed(-setup.density(1) * F64(1.5).powi(strength))
  boundary = Boundary.ends(pump, setup.end(other))
  expect_mirrored(setup.start(boundary), start_mirror_image(setup, boundary), setup.cell_width())
}

test "a row of stretches and its mirror image agree" (row: Row) {
  run = row.start()
  stretches = row.setups().reversed().map(mirror_stretch)
  var mirror = Stepper.of_row(stretches, swapped(row.boundary()), row.first.options())
  for join in 0..row.join_count() { mirror.set_cap(mirror_join(run, join), row.cap(join)) }
  expect_mirrored(run, mirror, row.crossing_time())
}

test "a lane drop's mirror image counts leftward" {
  row = [road(5, 64, 128.0, speed: -1.0), road(10, 60, 200.0, speed: -1.0)]
  end = at_time(50.0, row, :ends(:open, :reservoir(60.0)))
  expect end.ledger.right.inflow == 2100 and end.ledger.left.outflow == 1600
  expect end.counts == [JoinCount { leftward: 1600 }] and end.amounts[5..].sum() == 1100
}

test "it doesn't matter where a ring is cut" (setup: Setup) {
  var ring = setup.start(:ring)
  var turned = Stepper(turn(ring.amounts(), 1), setup.law(), :ring, ring.options)
  ring.advance_to(5.0 * setup.cell_width())
  turned.advance_to(5.0 * setup.cell_width())
  for cell, amount in turn(ring.amounts(), 1) { expect amount == turned.amounts()[cell] }
}

test "it doesn't matter which stretch of a ring comes first" (row: Row) {
  stretches = row.stretches()
  times = [5.0 * row.crossing_time()]
  ring = flowstep.solve_row(stretches, :ring, times, row.first.options()).snapshots[0]
  turned = flowstep.solve_row(turn(stretches, 1), :ring, times, row.first.options()).snapshots[0]
  expect turned.amounts == turn(ring.amounts, stretches[0].amounts.size)
  expect turned.counts == turn(ring.counts, 1)
}
