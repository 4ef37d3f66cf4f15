import ./law { Law }
import ./survey { Survey }
import /tests/laws { rounded_flux }

fn counted(law: Law, low: F64, high: F64, unit: F64 = 1.0) -> Inflections {
  Survey(law, low, high, unit).inflections
}

test "only a flux that curves both ways inflects" {
  expect counted(Law.drift(0.3), 0.1, 7.0) is :zero
  expect counted(Law.traffic(each(1.0, -1.0), 10.0), 0.0, 10.0) is :zero

  // This one inflects at 2/3.
  law = Law.sediment(1.0, 1.0, 2.0)
  expect counted(law, 0.5, 0.8) is :one
  expect counted(law, 0.0, 0.6) is :zero and counted(law, 0.7, 1.0) is :zero
}

test "rounding isn't taken for a bend close to a jam, where the flux is nearly 0" {
  expect counted(Law.traffic(1.0, 1e9), 1e9 - each(0.0, 1.0, 7.0, 300.0), 1e9) is :zero
}

// This inflects at each multiple of pi up to 3 pi, and is straight from there on.
fn wavy_flux(density: F64, drift: F64) -> F64 { drift * density + min(density, 10.0).sin() }

fn wavy(drift: F64) -> Law { Law { ..Law.drift(1.0), flux: wavy_flux(_, drift) } }

test "a flux inflects again only if its curve changes twice in the range" {
  law = wavy(each(0.0, -3.0, 1000.0))
  expect counted(law, 2.0, 7.0) is :several and counted(law, 5.0, 10.0) is :several
  expect counted(law, 0.0, 6.0) is not :several
  expect counted(law, 3.5, 9.0) is not :several
}

test "a very dense cell doesn't hide that a flux inflects again" {
  expect counted(wavy(each(0.0, 2.0)), 0.0, each(1e3, 1e18)) is :several
}

test "no built-in law inflects again, over any range" (
  magnitude: u8,
  tenths: u8,
  start: u8,
  narrowing: u8,
) {
  jam = F64(1.2).powi(magnitude)
  law = each(
    Law.drift(0.3),
    Law.traffic(-0.7, jam),
    Law.sediment(1.3, jam, 1.0 + F64(tenths) / 10.0),
  )

  // The range is from far wider than the law's to narrower than a float can show.
  width = jam * F64(0.7).powi(Int(narrowing) / 2 - 20)
  low = each(jam * F64(start) / 200.0, max(jam - width / 2.0, 0.0))
  expect counted(law, low, low + width) is not :several
}

// Like `rounded_flux`, this never curves up, but it loses far more digits than a float's last.
fn saturating_flux(density: F64) -> F64 { 1e9 * (1.0 - (-density / 1e9).exp()) }

test "noise in a caller's formula isn't taken for inflecting again" {
  law = each(Law { ..wavy(0.0), flux: rounded_flux }, Law { ..wavy(0.0), flux: saturating_flux })
  low = each(0.0, 7.3, 1e5)
  expect counted(law, low, low + each(1e-6, 0.3, 100.0, 1e7)) is not :several
}

test "a bend that could be noise counts toward one inflection, but not toward several" {
  expect counted(wavy(0.0), 2.0, 7.0, unit: 1e6) is :one
}

test "a very dense cell can hide a single inflection" {
  // From 7 up, the curve changes at 3 pi alone.
  expect counted(wavy(2.0), 7.0, 1e3) is :one
  expect counted(wavy(2.0), 7.0, 1e18) is :zero
}
