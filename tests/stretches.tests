// Rows of several stretches, in cases whose answers are known.

import flowstep { Boundary, JoinCount, Law, Ledger, Options, Problem, Stepper, Stretch }
import ./helpers { at_time, pipe, rightward, road, tank }
import ./setups { Edge, Setup }

test "a queue grows backward from a lane drop" {
  end = at_time(50.0, [road(10, 60, 200.0), road(5, 64, 128.0)], :ends(:reservoir(60.0), :open))
  expect end.ledger.inflow() == 2100 and end.ledger.outflow() == 1600
  expect end.counts == rightward([1600]) and end.amounts[..10].sum() == 1100
  expect end.amounts[..3] == [60; 3] and end.amounts[7..10] == [160; 3]
  expect end.amounts[10..] == [64; 5]
}

test "dye enters a slower pipe, whose finer cells set the step" {
  row = [pipe([10; 4], 2.0), pipe([0; 4], 1.0, cell_width: 0.25)]
  var dye = Stepper.of_row(row, :ends(:reservoir(10.0), :open))
  step = dye.step_toward(100.0) else panic("there's time left")
  expect step.to == 0.225 and step.fastest_wave == 2.0
  dye.advance_to(100.0)
  expect dye.amounts() == [10, 10, 10, 10, 5, 5, 5, 5] and dye.counts() == rightward([2000])
  expect dye.ledger().inflow() == 2000 and dye.ledger().outflow() == 1980
}

test "a stretch that gives no width takes the options'" {
  row = [pipe([1], 1.0, cell_width: 8.0), pipe([1], 1.0)]
  var dye = Stepper.of_row(row, :ring, Options { cell_width: 4.0, courant: 0.5 })
  expect dye.step_toward(100.0)?.to == 2.0
}

test "a row keeps the options that were passed, though every stretch has its own width" {
  row = [pipe([1], 2.0, cell_width: 4.0), pipe([1], 1.0, cell_width: 4.0)]
  dye = Stepper.of_row(row, :ring)
  expect dye.law.flux(3.0) == 6.0 and dye.options.cell_width == 1.0

  no_width = Options { cell_width: 0.0 }
  expect Stepper.of_row(row, :ring, no_width) fails Problem.bad_setting(:cell_width)
  expect "{Problem.bad_setting(:cell_width)}" == "cell_width must be finite and above 0"
}

fn triangle_flux(density: F64, is_strict: Bool) -> F64 {
  if is_strict and density > 60.0 { panic("the law was asked about a density above its range") }
  max(min(density, (60.0 - density) / 5.0), 0.0)
}

fn triangle_speed(density: F64, is_strict: Bool) -> F64 {
  if is_strict and density > 60.0 { panic("the law was asked about a density above its range") }
  if density <= 10.0 { 1.0 } else { -0.2 }
}

test "a queue backs up through two joins" {
  is_strict = each(false, true)
  law = Law {
    flux: triangle_flux(_, is_strict),
    wave_speed: triangle_speed(_, is_strict),
    max_density: if is_strict { 60.0 } else { none },
  }

  row = [road(3, 0, 200.0), road(1, 0, 100.0), Stretch { amounts: [0, 0], law }]
  end = at_time(1000.0, row, :ends(:reservoir(60.0), :closed))
  expect end.amounts == [200, 200, 200, 100, 60, 60]
  expect end.ledger.inflow() == 820 and end.counts == rightward([220, 120])
}

test "a ring of several stretches has a join from the last to the first" {
  end = at_time(10.0, [pipe([20; 4], 2.0), pipe([40; 4], 1.0)], :ring)
  expect end.amounts == [20, 20, 20, 20, 40, 40, 40, 40]
  expect end.counts == rightward([400, 400]) and end.ledger == Ledger {}
}

test "a single stretch has no joins" {
  expect at_time(1.0, [pipe([3, 4], 1.0)], each(tank, :ring)).counts == []
}

test "where flows meet, neither has room for the other" {
  end = at_time(100.0, [pipe([10, 10], 1.0), pipe([5, 5], -1.0)], tank)
  expect end.amounts == [0, 20, 10, 0] and end.counts == [JoinCount {}]
}

test "a join that starts no wave doesn't shorten the step" {
  end = at_time(1000.0, [road(2, 100, 200.0), road(2, 50, 100.0, speed: 2.0)], :ends(:open, :open))
  expect end.steps == 1 and end.amounts == [100, 100, 50, 50] and end.counts == rightward([50_000])
}

test "a road whose supply is pumped away empties as it would behind a closed end" {
  row = [pipe([2500], 1.0, cell_width: 100.0), road(20, 50, 100.0)]
  end = at_time(20.0, row, :ends(:feed(-1e15), :open))
  closed = at_time(20.0, row[1..], :ends(:closed, :open))
  expect end.amounts[1..] == closed.amounts and end.steps == closed.steps
}

test "a bad row is refused" {
  first = pipe([1, 2], 1.0)
  expect Stepper.of_row([], tank) fails :no_cells
  expect Stepper.of_row([pipe([1], 1.0), pipe([], 1.0)], tank) fails :no_cells
  expect Stepper.of_row([first, pipe([3, -4], 1.0)], tank) fails :negative_amount(3)
  expect Stepper.of_row([first, pipe([Int.max_value()], 1.0)], tank) fails :too_many_units
  expect flowstep.solve_row([first, first], :ring, [1e15, 2.0]) fails :bad_time(_)

  bad = each(0.0, -1.0, F64.nan(), F64.infinity())
  expect Stepper.of_row([first, pipe([3], 1.0, cell_width: bad)], tank) fails :bad_setting(
    :cell_width
  )
  unbounded = Stretch { ..first, law: Law { ..first.law, max_density: bad } }
  expect Stepper.of_row([first, unbounded], tank) fails :bad_setting(:max_density)
}

test "a row of one stretch runs just as its cells do alone" (
  setup: Setup,
  left: Edge,
  right: Edge,
) {
  boundary = each(Boundary.ring, :ends(setup.end(left), setup.end(right)))
  var alone = setup.start(boundary)
  var row =
    Stepper.of_row([setup.stretch()], boundary, Options { ..setup.options(), cell_width: 7.0 })

  for _ in 0..8 {
    expect row.step_toward(10.0) == alone.step_toward(10.0) and row.snapshot() == alone.snapshot()
  }
}
