test "each law has its textbook flux" {
  expect Law.drift(-2.0).flux(3.0) == -6.0
  expect Law.traffic(30.0, 8.0).flux(2.0) == 45.0
  expect Law.sediment(2.0, 8.0, 3.0).flux(4.0) == 1.0
}

test "each law's wave speed is the slope of its flux" {
  law = each(Law.drift(-2.0), Law.traffic(3.0, 10.0), Law.sediment(2.0, 10.0, 4.65))
  density = F64(each(1..10))
  slope = (law.flux(density + 1e-5) - law.flux(density - 1e-5)) / 2e-5
  expect (law.wave_speed(density) - slope).abs() < 1e-6
}

test "nothing moves at or above the greatest density" {
  law = each(Law.traffic(3.0, 10.0), Law.sediment(2.0, 10.0, 4.65))
  expect law.flux(each(10.0, 11.0)) == 0.0
}

test "a law's settings are checked" {
  odd = each(F64.nan(), F64.infinity())
  expect Law.drift(odd) fails :bad_setting(:speed)
  expect Law.traffic(odd, 1.0) fails :bad_setting(:speed)
  expect Law.traffic(1.0, each(odd, 0.0)) fails :bad_setting(:max_density)
  expect Law.sediment(1.0, -1.0, 2.0) fails :bad_setting(:max_density)
  expect Law.sediment(1.0, 1.0, each(odd, 0.5)) fails :bad_setting(:exponent)
}

fn inverse(density: F64) -> F64 { -1.0 / density }

test "an answer that isn't finite is refused" {
  law = Law { flux: inverse, wave_speed: inverse }
  expect checked_flux(law, 2.0) == -0.5 and checked_speed(law, 2.0) == 0.5
  expect checked_flux(law, 0.0) fails :bad_flux(_)
  expect checked_speed(law, 0.0) fails :bad_wave_speed(_)
}

fn pole_at_ten(density: F64) -> F64 { 1.0 / (10.0 - density) }

test "a refusal names the density that the law was asked about" {
  law = Law { flux: pole_at_ten, wave_speed: pole_at_ten, max_density: 10.0 }
  expect (checked_flux(law, 50.0) catch :bad_flux(density) { density }) == 10.0
  expect (checked_speed(law, 50.0) catch :bad_wave_speed(density) { density }) == 10.0
}
