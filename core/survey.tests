fn across(law: Law, left: F64, right: F64) -> F64 {
  Survey(law, 0.0, 10.0, 1.0).flux_across(
    State { density: left, flux: law.flux(left) },
    State { density: right, flux: law.flux(right) },
  )
}

test "a drift carries what is upstream" {
  expect across(Law.drift(2.0), 3.0, 5.0) == 6.0 and across(Law.drift(2.0), 5.0, 3.0) == 10.0
  expect across(Law.drift(-2.0), 3.0, 5.0) == -10.0 and across(Law.drift(-2.0), 5.0, 3.0) == -6.0
}

test "traffic flows at the lesser of what one cell can send and the next can take" {
  left = F64(each(0..=10))
  right = F64(each(0..=10))
  east = Law.traffic(1.0, 10.0)
  expected = min(east.flux(min(left, 5.0)), east.flux(max(right, 5.0)))
  expect (across(east, left, right) - expected).abs() < 1e-12
  expect (across(Law.traffic(-1.0, 10.0), right, left) + expected).abs() < 1e-12
}

test "the fastest wave can lie between two slower densities" {
  // The wave speed is (1 - d)(1 - 3d), which is 0 at 1/3 and at 1, and -1/3 halfway.
  law = Law.sediment(1.0, 1.0, 2.0)
  expect (fastest_between(law, 1.0 / 3.0, 1.0, 1.0) - 1.0 / 3.0).abs() < 1e-12
  expect fastest_between(law, 0.0, 1.0, 1.0) == 1.0
}

test "only a flux that curves both ways inflects" {
  expect not Survey(Law.drift(0.3), 0.1, 7.0, 1.0).inflects
  expect not Survey(Law.traffic(each(1.0, -1.0), 10.0), 0.0, 10.0, 1.0).inflects

  // This one inflects at 2/3.
  law = Law.sediment(1.0, 1.0, 2.0)
  expect Survey(law, 0.5, 0.8, 1.0).inflects
  expect not Survey(law, 0.0, 0.6, 1.0).inflects and not Survey(law, 0.7, 1.0, 1.0).inflects
}

test "rounding isn't taken for a bend close to a jam, where the flux is nearly 0" {
  expect not Survey(Law.traffic(1.0, 1e9), 1e9 - each(0.0, 1.0, 7.0, 300.0), 1e9, 1.0).inflects
}

// This inflects at each multiple of pi up to 3 pi, and is straight from there on.
fn wavy_flux(density: F64, drift: F64) -> F64 { drift * density + min(density, 10.0).sin() }

fn wavy(drift: F64) -> Law { Law { ..Law.drift(1.0), flux: wavy_flux(_, drift) } }

test "a flux inflects again only if its curve changes twice in the range" {
  law = wavy(each(0.0, -3.0, 1000.0))
  expect Survey(law, 2.0, 7.0, 1.0).inflects_again and Survey(law, 5.0, 10.0, 1.0).inflects_again
  expect not Survey(law, 0.0, 6.0, 1.0).inflects_again
  expect not Survey(law, 3.5, 9.0, 1.0).inflects_again
}

test "a very dense cell doesn't hide that a flux inflects again" {
  expect Survey(wavy(each(0.0, 2.0)), 0.0, each(1e3, 1e18), 1.0).inflects_again
}

test "no built-in law inflects again, over any range" (
  magnitude: u8,
  tenths: u8,
  start: u8,
  narrowing: u8,
) {
  jam = F64(1.2).powi(magnitude)
  law = each(
    Law.drift(0.3),
    Law.traffic(-0.7, jam),
    Law.sediment(1.3, jam, 1.0 + F64(tenths) / 10.0),
  )

  // The range is from far wider than the law's to narrower than a float can show.
  width = jam * F64(0.7).powi(Int(narrowing) / 2 - 20)
  low = each(jam * F64(start) / 200.0, max(jam - width / 2.0, 0.0))
  expect not Survey(law, low, low + width, 1.0).inflects_again
}

// These never curve up, but they lose far more digits than a float's last.
fn rounded_flux(density: F64) -> F64 { (density + 1e6) - 1e6 }
fn saturating_flux(density: F64) -> F64 { 1e9 * (1.0 - (-density / 1e9).exp()) }

test "noise in a caller's formula isn't taken for inflecting again" {
  law = each(Law { ..wavy(0.0), flux: rounded_flux }, Law { ..wavy(0.0), flux: saturating_flux })
  low = each(0.0, 7.3, 1e5)
  expect not Survey(law, low, low + each(1e-6, 0.3, 100.0, 1e7), 1.0).inflects_again
}
