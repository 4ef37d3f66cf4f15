test "a flow keeps its fraction, in either direction" {
  expect to_flow(2.25) == 9 * grains_per_unit / 4 and to_flow(-0.75) == -3 * grains_per_unit / 4
  expect to_flow(each(1e19, -1e19, F64.nan())) is none
}

test "a flow of any size is kept to within a grain" (digits: i32, shift: u8) {
  units = F64(digits) * 1e9 / 0.7 * F64(0.5).powi(shift)
  flow = to_flow(units) else panic("the units fit in an Int")
  expect (F64(flow) - units * F64(grains_per_unit)).abs() < 1.0
}
