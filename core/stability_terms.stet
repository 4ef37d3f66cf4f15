// The terms of the claims about a stable step, and their lemmas.

part of stability

// Whether no current wave of a stretch crosses more than `courant` of a cell in this step, but for
// the rounding that `is_within_limit` allows a tick. That's the wave in each cell and reservoir,
// and those that are sampled between them and where an end leads.
pub spec fn is_stable(
  step: Step,
  row: Cells,
  span: Span,
  regime: Regime,
  boundary: Boundary,
) -> Bool {
  opaque

  require row.has(span)

  Regime { law, options } = regime

  // `returns _` makes this false, and not undefined, if a caller's law panics.
  Waves(row, span, law, boundary, options) returns _
    and Waves(row, span, law, boundary, options) returns current
    and current.covers(row, span, boundary, options.cell_width)
    and any speed: F64 {
      speed <= step.fastest_wave
        and is_safe_top_speed(step.from, step.to, speed, current, regime)
        and waves.is_speed_limit(speed, row, span, law, boundary, options.cell_width)
        and survey.is_limit_between(speed, law, current.low, current.high)
    }
}

// The stability limit: a wave at `speed` crosses no more than `courant` of a cell. Or else the run
// has a tick that keeps to that, and the step is no longer than the tick, both but for rounding.
spec fn is_within_limit(from: F64, to: F64, speed: F64, options: Options) -> Bool {
  limit = options.courant * options.cell_width
  (to - from) * speed <= limit
    or (options.tick is some(tick)
      and tick * speed - limit <= 5e-11 * limit
      and to - from <= tick + (1e-15 * to + min(1e-16 * to * (to / tick), 1e-9 * tick)))
}

// Whether `speed` is within the limit, and no wave that's present or that an end starts is faster.
spec fn is_safe_top_speed(from: F64, to: F64, speed: F64, current: Waves, regime: Regime) -> Bool {
  opaque

  (low, high) = current.range_after(to - from)
  is_within_limit(from, to, speed, regime.options)
    and current.fastest <= speed
    and is_limit_beyond(speed, current, regime.law, 1.0 / regime.options.cell_width, low, high)
}

// Whether all of one stretch's waves are within the limit, and none is faster than `fastest`.
pub spec fn is_stable_for_waves(
  from: F64,
  to: F64,
  fastest: F64,
  current: Waves,
  regime: Regime,
) -> Bool {
  any speed: F64 {
    speed <= fastest and is_safe_top_speed(from, to, speed, current, regime)
  }
}

pub spec fn is_stable_in_each_stretch(step: Step, current: [Waves], regimes: [Regime]) -> Bool {
  current.size == regimes.size
    and reported_wave_is_within_limit(step, regimes)
    and every at, regime in regimes {
      is_stable_for_waves(step.from, step.to, step.fastest_wave, current[at], regime)
    }
}

// Whether the wave that a step reports is within the limit of some stretch.
pub spec fn reported_wave_is_within_limit(step: Step, regimes: [Regime]) -> Bool {
  any regime in regimes {
    is_within_limit(step.from, step.to, step.fastest_wave, regime.options)
  }
}

// Whether no sampled wave is faster than `speed`, from the present range down to `low` and up to
// `high`. On the way up, each doubling of the density has its own samples.
spec fn is_limit_beyond(
  speed: F64,
  current: Waves,
  law: Law,
  unit: F64,
  low: F64,
  high: F64,
) -> Bool {
  opaque

  (if low < current.low { survey.is_limit_between(speed, law, low, current.low) })
    and any doublings: Doublings {
      is_limit_above(speed, law, current.high, unit, high, doublings)
        and not (doubled(current.high, unit, high, doublings.count) < high)
    }
}

// Unlike a plain Int, this count needn't be proved to fit in 64 bits.
spec data Doublings { count: Int }

spec fn is_limit_above(
  speed: F64,
  law: Law,
  from: F64,
  unit: F64,
  to: F64,
  doublings: Doublings,
) -> Bool {
  opaque

  every done in 0..doublings.count {
    survey.is_limit_between(
      speed,
      law,
      doubled(from, unit, to, done),
      doubled(from, unit, to, done + 1),
    )
  }
}

spec fn doubled(from: F64, unit: F64, to: F64, times: Int) -> F64 {
  if times <= 0 { from } else { min(2.0 * doubled(from, unit, to, times - 1) + unit, to) }
}

// A step may report a faster wave than these, if that one is within the limit too.
pub proof fn may_report_faster_wave(step: Step, faster: Step, current: [Waves], regimes: [Regime]) {
  require is_stable_in_each_stretch(step, current, regimes),
    reported_wave_is_within_limit(faster, regimes)
  require identical(faster.from, step.from),
    faster.to == step.to > 0.0,
    faster.fastest_wave > step.fastest_wave
  claim is_stable_in_each_stretch(faster, current, regimes)
}

pub proof fn waves_show_stability(
  step: Step,
  row: Cells,
  span: Span,
  regime: Regime,
  boundary: Boundary,
  current: Waves,
) {
  require row.has(span), current.are_of(row, span, regime.law, boundary, regime.options)
  require is_stable_for_waves(step.from, step.to, step.fastest_wave, current, regime)
  claim is_stable(step, row, span, regime, boundary)
}

proof fn faster_is_limit_too(
  speed: F64,
  faster: F64,
  current: Waves,
  law: Law,
  unit: F64,
  low: F64,
  high: F64,
) {
  require speed <= faster, is_limit_beyond(speed, current, law, unit, low, high)
  claim is_limit_beyond(faster, current, law, unit, low, high)

  // The same doublings serve.
  prove every doublings: Doublings {
    if is_limit_above(speed, law, current.high, unit, high, doublings) {
      is_limit_above(faster, law, current.high, unit, high, doublings)
    }
  }
}
