// Chooses each step, by the fastest wave that's present or that the step itself would start.

import ./boundary { Boundary }
import ./cells { Cells, Span }
import ./clock
import ./courant { is_short_enough, max_distance }
import ./law { Law }
import ./options { Options }
import ./problem { Problem }
import ./stretch { Regime }
import ./survey
import ./waves { Waves }

// A step, and the fastest wave that it had to allow for, in any stretch.
pub data Step { from: F64, to: F64, fastest_wave: F64 }

// Whether no current wave of a stretch crosses more than the allowed part of a cell in this step.
// That's the wave in each cell and reservoir, and those that are sampled between them and where an
// end leads.
pub spec fn is_stable(
  step: Step,
  row: Cells,
  span: Span,
  regime: Regime,
  boundary: Boundary,
) -> Bool {
  opaque

  require row.has(span)

  Regime { law, options } = regime

  // `returns _` makes this false, and not undefined, if a caller's law panics.
  Waves(row, span, law, boundary, options) returns _
    and Waves(row, span, law, boundary, options) returns current
    and current.covers(row, span, boundary, options.cell_width)
    and any speed: F64 {
      speed <= step.fastest_wave
        and allows_for(step.from, step.to, speed, current, regime)
        and waves.is_speed_limit(speed, row, span, law, boundary, options.cell_width)
        and survey.is_limit_between(speed, law, current.low, current.high)
    }
}

// The stability limit: a wave at `speed` crosses no more than `courant` of a cell. Or else the run
// has a tick that keeps to that, and the step is no longer than the tick, both but for rounding.
spec fn is_within_limit(from: F64, to: F64, speed: F64, options: Options) -> Bool {
  limit = options.courant * options.cell_width
  (to - from) * speed <= limit
    or (options.tick is some(tick)
      and tick * speed - limit <= 5e-11 * limit
      and to - from <= tick + (1e-15 * to + min(1e-16 * to * (to / tick), 1e-9 * tick)))
}

// Whether a step allows for `speed`, and no wave that's present or that an end leads to is faster.
spec fn allows_for(from: F64, to: F64, speed: F64, current: Waves, regime: Regime) -> Bool {
  opaque

  (low, high) = current.range_after(to - from)
  is_within_limit(from, to, speed, regime.options)
    and current.fastest <= speed
    and is_limit_beyond(speed, current, regime.law, 1.0 / regime.options.cell_width, low, high)
}

// Whether a step allows for a stretch's waves, none of which is faster than `fastest`.
pub spec fn suits(from: F64, to: F64, fastest: F64, current: Waves, regime: Regime) -> Bool {
  any speed: F64 {
    speed <= fastest and allows_for(from, to, speed, current, regime)
  }
}

pub spec fn suits_all(step: Step, current: [Waves], regimes: [Regime]) -> Bool {
  current.size == regimes.size
    and allows_for_fastest(step, regimes)
    and every at, regime in regimes {
      suits(step.from, step.to, step.fastest_wave, current[at], regime)
    }
}

// A step may report a faster wave than these, if it allows for that one too.
pub proof fn suits_if_faster(step: Step, faster: Step, current: [Waves], regimes: [Regime]) {
  require suits_all(step, current, regimes), allows_for_fastest(faster, regimes)
  require identical(faster.from, step.from),
    faster.to == step.to > 0.0,
    faster.fastest_wave > step.fastest_wave
  claim suits_all(faster, current, regimes)
}

pub proof fn is_stable_if_suited(
  step: Step,
  row: Cells,
  span: Span,
  regime: Regime,
  boundary: Boundary,
  current: Waves,
) {
  require row.has(span), current.are_of(row, span, regime.law, boundary, regime.options)
  require suits(step.from, step.to, step.fastest_wave, current, regime)
  claim is_stable(step, row, span, regime, boundary)
}

// Whether the wave that a step reports is one that it allows for, in some stretch.
pub spec fn allows_for_fastest(step: Step, regimes: [Regime]) -> Bool {
  any regime in regimes {
    is_within_limit(step.from, step.to, step.fastest_wave, regime.options)
  }
}

// Whether no sampled wave is faster than `speed`, from the present range down to `low` and up to
// `high`. On the way up, each doubling of the density has its own samples.
spec fn is_limit_beyond(
  speed: F64,
  current: Waves,
  law: Law,
  unit: F64,
  low: F64,
  high: F64,
) -> Bool {
  opaque

  (if low < current.low { survey.is_limit_between(speed, law, low, current.low) })
    and any doublings: Doublings {
      is_limit_above(speed, law, current.high, unit, high, doublings)
        and not (doubled(current.high, unit, high, doublings.count) < high)
    }
}

proof fn faster_is_limit_too(
  speed: F64,
  faster: F64,
  current: Waves,
  law: Law,
  unit: F64,
  low: F64,
  high: F64,
) {
  require speed <= faster, is_limit_beyond(speed, current, law, unit, low, high)
  claim is_limit_beyond(faster, current, law, unit, low, high)

  // The same doublings serve.
  prove every doublings: Doublings {
    if is_limit_above(speed, law, current.high, unit, high, doublings) {
      is_limit_above(faster, law, current.high, unit, high, doublings)
    }
  }
}

// Unlike a plain Int, this count needn't be proved to fit in 64 bits.
spec data Doublings { count: Int }

spec fn is_limit_above(
  speed: F64,
  law: Law,
  from: F64,
  unit: F64,
  to: F64,
  doublings: Doublings,
) -> Bool {
  opaque

  every done in 0..doublings.count {
    survey.is_limit_between(
      speed,
      law,
      doubled(from, unit, to, done),
      doubled(from, unit, to, done + 1),
    )
  }
}

spec fn doubled(from: F64, unit: F64, to: F64, times: Int) -> F64 {
  if times <= 0 { from } else { min(2.0 * doubled(from, unit, to, times - 1) + unit, to) }
}

// The strictest stretch sets the step.
pub fn longest_step(current: [Waves], regimes: [Regime], from: F64, target: F64) -> Step
    fails Problem {
  proved require current.size == regimes.size > 0
  proved require every regime in regimes { regime.options.is_valid() }
  claim if succeeds { identical(result.from, from) and from < result.to <= target }
  claim if succeeds { suits_all(result, current, regimes) }

  var to = target
  for at, regime in regimes {
    invariant if at == 0 { identical(to, target) } else { from < to <= target }

    speed = max(current[at].fastest, speed_for_precision(current[at], regime.options.cell_width))
    if from < to and is_short_enough(from, to, speed, regime.options) { continue }
    to = clock.step_end(from, to, speed, max_distance(regime.options))
      else fail :step_too_short(from)
  }

  loop {
    match try_step(current, regimes, from, to) {
      :stable(step) => return step
      :too_long(sooner) => to = sooner
    }
  }
}

// If a step is too long, this has the end to try next.
type Trial = stable(Step) | too_long(F64)

// If the clock has no shorter step, whatever rules this one out stops the run.
fn try_step(current: [Waves], regimes: [Regime], from: F64, to: F64) -> Trial fails Problem {
  proved require current.size == regimes.size > 0, from < to
  proved require every regime in regimes { regime.options.is_valid() }
  claim if succeeds and result is :too_long(sooner) { from < sooner <= to }
  claim if succeeds and result is :stable(step) {
    identical(step.from, from) and identical(step.to, to) and suits_all(step, current, regimes)
  }

  var fastest_wave = 0.0
  var sooner: F64? = none
  for at, regime in regimes {
    invariant fastest_wave >= 0.0
    invariant if sooner is none {
      every done in 0..at { suits(from, to, fastest_wave, current[done], regimes[done]) }
    }

    invariant if at == 0 {
      fastest_wave == 0.0
    } else if sooner is none {
      allows_for_fastest(Step { from, to, fastest_wave }, regimes)
    }

    end = match forecast(current[at], regime, from, to) {
      :fastest(speed) if is_short_enough(from, to, speed, regime.options) => {
        if speed >= fastest_wave { fastest_wave = speed }
        continue
      }
      :fastest(speed) => shortened(from, to, speed, regime.options) else fail :step_too_short(from)
      :past_the_law => halved(from, to) else fail :step_too_short(from)
      :past_the_count => halved(from, to) else fail :too_many_units
    }

    sooner = min(sooner else to, end)
  }

  if sooner is some(end) { :too_long(end) } else { :stable(Step { from, to, fastest_wave }) }
}

// A step that's far too long starts waves that a stable one never would, so it's at most halved.
fn shortened(from: F64, to: F64, speed: F64, options: Options) -> F64? {
  claim if result is some(end) { from < end <= to }

  half = try halved(from, to)
  max(clock.step_end(from, to, speed, max_distance(options)) else half, half)
}

fn halved(from: F64, to: F64) -> F64? { clock.step_end(from, to, 2.0, to - from) }

// The last bit of a flow of this many units is worth a sixteenth of a unit.
const largest_precise_flow = F64(1 << 48)

// At the crest of the flux, waves barely move while the flow is at its greatest, so a stable step
// could carry so much that rounding would roughen the row. A step that allows for this speed
// carries no more than is precise, or than one and a half times the fullest cell if that's more.
fn speed_for_precision(current: Waves, cell_width: F64) -> F64 {
  current.largest_flux / max(largest_precise_flow / cell_width, 1.5 * current.high)
}

// What a step would bring about in one stretch.
type Forecast =
  | fastest(F64)    // This is the fastest wave that's present, or that the step would start.
  | past_the_law    // It would reach a density at which the law has no finite answer.
  | past_the_count  // It would put more units in a cell than an Int can count.

// This looks at the densities that a step would newly reach. A road at capacity has no waves at
// all, and would otherwise be driven into a closed end in one huge step.
fn forecast(current: Waves, regime: Regime, from: F64, to: F64) -> Forecast fails Problem {
  proved require regime.options.is_valid(), from < to
  claim if succeeds
      and result is :fastest(speed)
      and is_short_enough(from, to, speed, regime.options) {
    speed >= 0.0 and allows_for(from, to, speed, current, regime)
  }

  // No shorter step would help if a reservoir is past the count already.
  unit = regime.unit()
  if current.high / unit > F64(Int.max_value()) { fail :too_many_units }

  (low, high) = current.range_after(to - from)
  is_countable = high / unit <= F64(Int.max_value())
  if not is_countable { return :past_the_count }

  started = fastest_beyond(current, regime.law, unit, low, high) catch problem {
    // If the law gives out this close to the present range, no shorter step will get past that.
    if max(current.low - low, high - current.high) <= 1e-9 * (current.high + unit) { fail problem }
    return :past_the_law
  }

  fastest = max(current.fastest, started)

  // This keeps the search short, whichever laws a caller's program has.
  prove if is_short_enough(from, to, fastest, regime.options) {
    allows_for(from, to, fastest, current, regime)
  } by {
    faster_is_limit_too(started, fastest, current, regime.law, unit, low, high)
  }

  :fastest(fastest)
}

fn fastest_beyond(current: Waves, law: Law, unit: F64, low: F64, high: F64) -> F64 fails Problem {
  claim if succeeds {
    result >= 0.0 and is_limit_beyond(result, current, law, unit, low, high)
  }

  var fastest = 0.0
  if low < current.low {
    fastest = survey.fastest_between(law, low, current.low, unit)
  }

  // A step that's far too long leads to a vast range, so each doubling gets a survey of its own.
  var covered = current.high
  spec var doublings = Doublings { count: 0 }
  while covered < high {
    invariant fastest >= 0.0
    invariant identical(covered, doubled(current.high, unit, high, doublings.count))
    invariant is_limit_above(fastest, law, current.high, unit, high, doublings)

    next = min(2.0 * covered + unit, high)
    fastest = max(fastest, survey.fastest_between(law, covered, next, unit))
    covered = next
    spec doublings = Doublings { count: doublings.count + 1 }
  }

  fastest
}
