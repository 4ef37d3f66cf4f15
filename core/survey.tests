fn across(law: Law, left: F64, right: F64) -> F64 {
  Survey(law, 0.0, 10.0, 1.0).flux_across(
    State { density: left, flux: law.flux(left) },
    State { density: right, flux: law.flux(right) },
  )
}

test "a drift carries what is upstream" {
  expect across(Law.drift(2.0), 3.0, 5.0) == 6.0 and across(Law.drift(2.0), 5.0, 3.0) == 10.0
  expect across(Law.drift(-2.0), 3.0, 5.0) == -10.0 and across(Law.drift(-2.0), 5.0, 3.0) == -6.0
}

test "traffic flows at the lesser of what one cell can send and the next can take" {
  left = F64(each(0..=10))
  right = F64(each(0..=10))
  east = Law.traffic(1.0, 10.0)
  expected = min(east.flux(min(left, 5.0)), east.flux(max(right, 5.0)))
  expect (across(east, left, right) - expected).abs() < 1e-12
  expect (across(Law.traffic(-1.0, 10.0), right, left) + expected).abs() < 1e-12
}

test "the fastest wave can lie between two slower densities" {
  // The wave speed is (1 - d)(1 - 3d), which is 0 at 1/3 and at 1, and -1/3 halfway.
  law = Law.sediment(1.0, 1.0, 2.0)
  expect (fastest_between(law, 1.0 / 3.0, 1.0, 1.0) - 1.0 / 3.0).abs() < 1e-12
  expect fastest_between(law, 0.0, 1.0, 1.0) == 1.0
}
