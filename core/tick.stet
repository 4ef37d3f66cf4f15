// The steady clock that a run may step on.

// A requested time that's within `leeway` of a tick stands in for it.
pub data Tick { time: F64, leeway: F64 }

// The time is a product and not a running sum, so that no rounding builds up. In a run with no
// tick, it never comes.
pub fn Tick.nth(number: Int, tick_length: F64?) -> Tick {
  length = tick_length else return Tick { time: F64.infinity(), leeway: 0.0 }
  Tick { time: F64(number) * length, leeway: 1e-6 * length }
}

// The time that a step toward `target` mustn't pass, while this is the next tick.
pub fn Tick.stop_toward(self, target: F64) -> F64 {
  if target < @time or @is_near(target) { target } else { @time }
}

// Whether this tick is behind a run whose step toward `target` has ended at `now`.
pub fn Tick.is_reached(self, now: F64, target: F64) -> Bool {
  now >= @time or (now == target and @is_near(target))
}

fn Tick.is_near(self, time: F64) -> Bool { (time - @time).abs() <= @leeway }
