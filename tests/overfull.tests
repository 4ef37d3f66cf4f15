// One very dense cell or reservoir, as a feed can build up, mustn't hide what the law does at
// ordinary densities.

import flowstep { Law, Stepper }

test "an overfull cell doesn't hide the fastest wave" {
  law = Law.sediment(1.0, 1000.0, 1.1)
  var bed = Stepper([274, 24_251], law, :ring)
  step = bed.step_toward(100.0) else panic("there's time left")
  expect law.wave_speed(952.0).abs() * step.to <= 0.9
}

test "a reservoir fills a road at capacity, however dense it is" {
  density = each(1e2, 1e13, 1e14, 1e15, 1e18)
  var road = Stepper([0, 0, 0], Law.traffic(1.0, 100.0), :ends(:reservoir(density), :open))
  road.advance_to(100.0)
  expect road.ledger().inflow() == 2500
}

fn bed_after_settling(reservoir: F64) -> List<Int> {
  start = List.filled_by(60, cell => if cell < 30 { 0 } else { 1000 })
  var bed = Stepper(start, Law.sediment(-1.0, 1000.0, 4.65), :ends(:open, :reservoir(reservoir)))
  bed.advance_to(40.0)
  bed.amounts()
}

test "a dense reservoir behind a packed bed doesn't change the front" {
  expect bed_after_settling(1e5) == bed_after_settling(1e3)
}
