// The stability limit, and all that it gives way by for a tick. README.md states these allowances.

import ./options { Options }

// A tick may be over the limit by this part of it. That's many floats, since a wave speed close to
// a crest is a small difference of rounded numbers.
const tick_excess = 5e-11

// The clock may be off by this part of its time, which is a few floats.
const clock_rounding = 1e-15

// A caller may add its times up, so they may drift by this part of the time for each tick so far.
const drift_per_tick = 1e-16

// The drift that's allowed for stops growing at this part of a tick.
const greatest_drift = 1e-9

// How far a wave may go in one step.
pub fn max_distance(options: Options) -> F64 { options.courant * options.cell_width }

// Whether a step is short enough for a wave at `speed`. A tick that's the longest stable step on
// paper takes one step, though rounding may have lengthened the tick or that step.
pub fn is_short_enough(from: F64, to: F64, speed: F64, options: Options) -> Bool {
  limit = max_distance(options)
  if (to - from) * speed <= limit { return true }
  tick = options.tick else return false
  tick * speed - limit <= tick_excess * limit and to - from <= tick + clock_error(to, tick)
}

// How much rounding can lengthen a step from one tick to the next, which ends at `time`.
fn clock_error(time: F64, tick: F64) -> F64 {
  clock_rounding * time + min(drift_per_tick * time * (time / tick), greatest_drift * tick)
}
