// Chooses where a step ends. Steps are kept as their end times and not as lengths, so that no
// rounding builds up and the last one ends on the very time that was asked for.

// Returns the end of the longest step in which a wave at `speed` goes no further than `distance`,
// or `target` if that's sooner. Returns none if the step is too short to change a time as large as
// `now`.
pub fn step_end(now: F64, target: F64, speed: F64, distance: F64) -> F64? {
  claim if result is some(end) { now < end <= target and (end - now) * speed <= distance }
  claim if now < target and (target - now) * speed <= distance { result == target }

  if now < target and (target - now) * speed <= distance { return target }

  // Rounding can put this a float or two too late.
  var end = min(now + distance / speed, target)
  while now < end <= target {
    if (end - now) * speed <= distance { return end }
    end = end.nextafter(now)
  }

  none
}
