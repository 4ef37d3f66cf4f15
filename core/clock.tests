test "a step is as long as the wave allows, or lands on the target" {
  expect step_end(1.0, 9.0, 4.0, 2.0) == 1.5
  expect step_end(1.0, 1.25, 4.0, 2.0) == 1.25
  expect step_end(1.0, 1e300, 0.0, 2.0) == 1e300
}

test "a step is never rounded up past the limit" {
  // 0.1 + 0.2 is a little over 0.3.
  expect (0.1 + 0.2) - 0.1 > 0.2
  expect step_end(0.1, 1.0, 1.0, 0.2) == 0.3
}

test "a step is within rounding of the longest" (start: u16, pace: u16, length: u16) {
  now = F64(start) / 7.0
  speed = (F64(pace) + 1.0) / 3.0
  distance = (F64(length) + 1.0) / 11.0
  end = step_end(now, 1e9, speed, distance) else panic("the step isn't too short")
  expect end >= (now + distance / speed) * (1.0 - 1e-15)
}

test "there's no step if time can't move by so little" {
  expect step_end(1e20, 2e20, 1.0, 1.0) is none
  expect step_end(0.0, 1.0, F64.infinity(), 1.0) is none
}
