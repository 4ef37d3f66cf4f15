import /tests/laws { settling_flux }

fn rate(left_law: Law, left: F64, right_law: Law, right: F64) -> F64 {
  join = Join { left: Crests(left_law, 1.0), right: Crests(right_law, 1.0) }
  join.rate(
    State { density: left, flux: unchecked_flux(left_law, left) },
    State { density: right, flux: unchecked_flux(right_law, right) },
  )
}

// Drift has room for anything, and at this density it offers more than any of these laws can take.
fn offer_of(law: Law, density: F64) -> F64 { rate(law, density, Law.drift(1.0), 0.0) }
fn room_of(law: Law, density: F64) -> F64 { rate(Law.drift(1.0), 1e18, law, density) }

fn is_near(got: F64, wanted: F64) -> Bool { (got - wanted).abs() <= 1e-9 }

// A join never asks about a wave speed.
fn law_of(take flux: fn(F64) -> F64) -> Law { Law { ..Law.drift(0.0), flux } }

test "the lesser of the offer and the room flows, in either direction" {
  left = F64(each(0, 20, 60, 100, 160, 200, 250))
  right = F64(each(0, 30, 64, 100, 128, 300))
  (wide, narrow) = (Law.traffic(1.0, 200.0), Law.traffic(1.0, 128.0))
  expected = min(wide.flux(min(left, 100.0)), narrow.flux(max(right, 64.0)))
  expect is_near(rate(wide, left, narrow, right), expected)
  expect is_near(rate(Law.traffic(-1.0, 128.0), right, Law.traffic(-1.0, 200.0), left), -expected)
}

test "nothing crosses between flows that meet or part" {
  speed = each(1.0, -1.0)
  expect rate(Law.drift(speed), 10.0, Law.drift(-speed), 5.0) == 0.0
}

fn sine(density: F64, size: F64) -> F64 { size * density.sin() }

test "if both directions flow, the difference crosses" {
  // The left cell offers 2 sin 0.5 rightward, and has room for 2 of the 3 that come leftward.
  net = rate(law_of(sine(_, 2.0)), 0.5, law_of(sine(_, 3.0)), 5.0)
  expect is_near(net, 2.0 * F64(0.5).sin() - 2.0)
}

fn logarithm(density: F64) -> F64 { (1.0 + density).ln() }
fn exponential(density: F64) -> F64 { density.exp() - 1.0 }

test "a flux that grows forever has room for anything, however slowly or quickly it grows" {
  law = each(Law.drift(1e-300), Law.drift(1e300), law_of(logarithm), law_of(exponential))
  expect room_of(law, 3.0) == 1e18 and offer_of(law, 3.0) == law.flux(3.0)
}

fn saturating(density: F64) -> F64 { 10.0 * density / (1.0 + density) }
fn level_above_ten(density: F64) -> F64 { min(density, 10.0) }

test "a flux that levels off has room for just that much" {
  stated = Law { ..Law.drift(1.0), max_density: 10.0 }
  law = each(law_of(saturating), law_of(level_above_ten), stated)
  density = each(0.0, 4.0, 50.0)
  expect is_near(room_of(law, density), 10.0)
  expect is_near(offer_of(law, density), min(law.flux(density), 10.0))
}

test "a crest is found at any scale, even beyond what can be counted" {
  jam = F64(10.0).powi(each(-6, -1, 3, 18, 19, 20, 100))
  law = Law.traffic(100.0 / jam, jam)
  expect is_near(room_of(law, 0.0), 25.0) and is_near(offer_of(law, jam), 25.0)
  expect room_of(law, jam) == 0.0
}

fn spike(density: F64, at: F64) -> F64 { max(1.0 - 100.0 * (density / at - 1.0).abs(), 0.0) }

test "a crest is found though its flux spans only a fiftieth of its density" (tenths: u16) {
  at = 1.0 + F64(tenths) / 10.0
  expect is_near(room_of(law_of(spike(_, at)), 0.0), 1.0)
}

test "a law has no room where it has no answer" {
  expect is_near(room_of(law_of(settling_flux(_, 1.5)), 0.0), settling_flux(40.0, 1.5))
  expect room_of(law_of(settling_flux(_, 1.5)), 100.0) == 0.0
}
