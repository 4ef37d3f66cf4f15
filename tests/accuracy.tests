// Compares the package with solutions that are known exactly.

import flowstep { Boundary, Law, Limiter, Options, Stepper }
import math { tau }
import ./helpers { jump, open }
import ./laws { rounded_flux }

const full = 1_000_000

fn after(amounts: [Int], law: Law, boundary: Boundary, time: F64, options: Options) -> List<Int> {
  var stepper = Stepper(amounts, law, boundary, options)
  stepper.advance_to(time)
  stepper.amounts()
}

// The mean difference from the exact density at each cell's center, as a part of `full`.
fn mean_error(amounts: [Int], exact: fn(F64) -> F64) -> F64 {
  var sum = 0.0
  for cell, amount in amounts { sum += (F64(amount) - exact(F64(cell) + 0.5)).abs() }
  sum / F64(amounts.size) / F64(full)
}

test "a traffic shock stays within two cells, and moves at the speed that conservation gives it" {
  // Its speed is 1 - (0.3 + 0.9), so it goes back 40 cells.
  road = after(jump(300_000, 900_000, 100), Law.traffic(1.0, F64(full)), open, 200.0, Options {})
  expect road[..59].all(amount => (amount - 300_000).abs() < 1000)
  expect road[61..].all(amount => (amount - 900_000).abs() < 1000)
  expect road.sum() == 60 * 300_000 + 140 * 900_000
}

test "a queue at a green light spreads into a fan, whichever way the road runs" {
  speed = each(1.0, -1.0)
  start = if speed > 0.0 { jump(full, 0, 100) } else { jump(0, full, 100) }
  road = after(start, Law.traffic(speed, F64(full)), open, 80.0, Options {})
  expect mean_error(road, x => F64(full) * (0.5 - speed * (x - 100.0) / 160.0).clamp(0.0, 1.0))
    < 0.001
}

fn swell(x: F64, size: Size) -> F64 { F64(full) * (1.0 + (tau * x / F64(size)).sin()) }

fn error_after_a_lap(size: Size, speed: F64, limiter: Limiter) -> F64 {
  start = List.filled_by(size, cell => Int(swell(F64(cell) + 0.5, size).round()))
  end = after(start, Law.drift(speed), :ring, F64(size), Options { limiter, courant: 0.6 })
  mean_error(end, x => swell(x, size))
}

test "halving the cells cuts a smooth wave's error by about four" {
  limiter = each(Limiter.minmod, :van_leer, :monotonized_central, :superbee)
  speed = each(1.0, -1.0)
  expect error_after_a_lap(64, speed, limiter) > 3.4 * error_after_a_lap(128, speed, limiter)
}

test "a dye front is as sharp as each limiter should leave it, and never overshoots" {
  widths = Limiter.all.map(limiter => {
    options = Options { limiter, courant: 0.5 }
    pipe = after(jump(full, 0, 120), Law.drift(1.0), open, 80.0, options)
    expect pipe.reversed().is_sorted() and pipe[0] == full
    pipe.count(amount => 10_000 < amount < 990_000)
  })

  // These come from a separate program with the textbook scheme for a drift, in floats.
  expect widths == [30, 16, 10, 8, 6]
}

test "a few cars follow the same solution as a million times as many, to within one car" {
  few = [0, 4, 4, 4, 1, 0, 0, 2, 3, 0, 0, 0]
  many = few.map(cars => cars * full)
  coarse = after(few, Law.traffic(1.0, 4.0), :ring, 9.0, Options {})
  fine = after(many, Law.traffic(1.0, 4e6), :ring, 9.0, Options {})
  expect coarse != few
  for cell, cars in coarse { expect (cars * full - fine[cell]).abs() <= full }
}

fn standstill(_density: F64) -> F64 { 0.0 }

test "a law that understates its wave speed still gets stable steps" {
  honest = Law.drift(1.0)
  careless = Law { ..honest, wave_speed: standstill }
  options = Options { cell_width: each(1.0, 0.7, 2.5) }
  expected = after(jump(full, 0, 20), honest, open, 10.0, options)
  for cell, amount in after(jump(full, 0, 20), careless, open, 10.0, options) {
    expect (amount - expected[cell]).abs() <= 1
  }
}

test "rounding in the flux isn't taken for a fast wave" {
  var pipe = Stepper(jump(0, full, 30), Law { ..Law.drift(1.0), flux: rounded_flux }, open)
  while pipe.step_toward(200.0) is some(step) { expect step.fastest_wave == 1.0 }
}

// Buckley and Leverett's law for water that displaces oil. Its wave speed is 0 at both extremes.
fn water_flux(density: F64) -> F64 {
  share = density / F64(full)
  F64(full) * share * share / mobility(share)
}

fn water_wave_speed(density: F64) -> F64 {
  share = density / F64(full)
  share * (1.0 - share) / mobility(share).powi(2)
}

fn mobility(share: F64) -> F64 { share * share + 0.5 * (1.0 - share) * (1.0 - share) }

test "a shock with a fan attached has the right height and place" {
  law = Law { flux: water_flux, wave_speed: water_wave_speed }
  rock = after(List.filled(300, 0), law, :ends(:reservoir(F64(full)), :open), 200.0, Options {})

  // The shock rises to 1 / sqrt(3), and has reached 200 * (1 + sqrt(3)) / 2, which is 273.2.
  expect rock[270] > 560_000 and rock[276] < 1000

  // In the fan, each density has gone as far as its wave speed takes it.
  for cell in 20..265 by 5 {
    expect (200.0 * water_wave_speed(F64(rock[cell])) - (F64(cell) + 0.5)).abs() < 4.0
  }
}
