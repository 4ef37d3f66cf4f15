// Chooses each step, by the fastest wave that's present or that the step itself would start.

part stability_terms

import ./boundary { Boundary }
import ./cells { Cells, Span }
import ./clock
import ./courant { is_short_enough, max_distance }
import ./law { Law }
import ./options { Options }
import ./problem { Problem }
import ./stretch { Regime }
import ./survey
import ./waves { Waves }

// A step, and the fastest wave that it had to allow for, in any stretch.
pub data Step { from: F64, to: F64, fastest_wave: F64 }

// The strictest stretch sets the step.
pub fn longest_step(current: [Waves], regimes: [Regime], from: F64, target: F64) -> Step
    fails Problem {
  proved require current.size == regimes.size > 0
  proved require every regime in regimes { regime.options.is_valid() }
  claim if succeeds { identical(result.from, from) and from < result.to <= target }
  claim if succeeds { is_stable_in_each_stretch(result, current, regimes) }

  var to = target
  for at, regime in regimes {
    invariant if at == 0 { identical(to, target) } else { from < to <= target }

    speed = max(current[at].fastest, speed_for_precision(current[at], regime.options.cell_width))
    if from < to and is_short_enough(from, to, speed, regime.options) { continue }
    to = clock.step_end(from, to, speed, max_distance(regime.options))
      else fail :step_too_short(from)
  }

  loop {
    match try_step(current, regimes, from, to) {
      :stable(step) => return step
      :too_long(sooner) => to = sooner
    }
  }
}

// If a step is too long, this has the end to try next.
type Trial = stable(Step) | too_long(F64)

// If the clock has no shorter step, whatever rules this one out stops the run.
fn try_step(current: [Waves], regimes: [Regime], from: F64, to: F64) -> Trial fails Problem {
  proved require current.size == regimes.size > 0, from < to
  proved require every regime in regimes { regime.options.is_valid() }
  claim if succeeds and result is :too_long(sooner) { from < sooner <= to }
  claim if succeeds and result is :stable(step) {
    identical(step.from, from)
      and identical(step.to, to)
      and is_stable_in_each_stretch(step, current, regimes)
  }

  var fastest_wave = 0.0
  var sooner: F64? = none
  for at, regime in regimes {
    invariant fastest_wave >= 0.0
    invariant if sooner is none {
      every done in 0..at {
        is_stable_for_waves(from, to, fastest_wave, current[done], regimes[done])
      }
    }

    invariant if at == 0 {
      fastest_wave == 0.0
    } else if sooner is none {
      reported_wave_is_within_limit(Step { from, to, fastest_wave }, regimes)
    }

    end = match forecast(current[at], regime, from, to) {
      :fastest(speed) if is_short_enough(from, to, speed, regime.options) => {
        if speed >= fastest_wave { fastest_wave = speed }
        continue
      }
      :fastest(speed) => shortened(from, to, speed, regime.options) else fail :step_too_short(from)
      :past_the_law => halved(from, to) else fail :step_too_short(from)
      :past_the_count => halved(from, to) else fail :too_many_units
    }

    sooner = min(sooner else to, end)
  }

  if sooner is some(end) { :too_long(end) } else { :stable(Step { from, to, fastest_wave }) }
}

// A step that's far too long starts waves that a stable one never would, so it's at most halved.
fn shortened(from: F64, to: F64, speed: F64, options: Options) -> F64? {
  claim if result is some(end) { from < end <= to }

  half = try halved(from, to)
  max(clock.step_end(from, to, speed, max_distance(options)) else half, half)
}

fn halved(from: F64, to: F64) -> F64? { clock.step_end(from, to, 2.0, to - from) }

// The last bit of a flow of this many units is worth a sixteenth of a unit.
const largest_precise_flow = F64(1 << 48)

// At the crest of the flux, waves barely move while the flow is at its greatest, so a stable step
// could carry so much that rounding would roughen the row. A step that allows for this speed
// carries no more than is precise, or than one and a half times the fullest cell if that's more.
fn speed_for_precision(current: Waves, cell_width: F64) -> F64 {
  current.largest_flux / max(largest_precise_flow / cell_width, 1.5 * current.high)
}

// What a step would bring about in one stretch.
type Forecast =
  | fastest(F64)    // This is the fastest wave that's present, or that the step would start.
  | past_the_law    // It would reach a density at which the law has no finite answer.
  | past_the_count  // It would put more units in a cell than an Int can count.

// This looks at the densities that a step would newly reach. A road at capacity has no waves at
// all, and would otherwise be driven into a closed end in one huge step.
fn forecast(current: Waves, regime: Regime, from: F64, to: F64) -> Forecast fails Problem {
  proved require regime.options.is_valid(), from < to
  claim if succeeds
      and result is :fastest(speed)
      and is_short_enough(from, to, speed, regime.options) {
    speed >= 0.0 and is_safe_top_speed(from, to, speed, current, regime)
  }

  // No shorter step would help if a reservoir is past the count already.
  unit = regime.unit()
  if current.high / unit > F64(Int.max_value()) { fail :too_many_units }

  (low, high) = current.range_after(to - from)
  is_countable = high / unit <= F64(Int.max_value())
  if not is_countable { return :past_the_count }

  started = fastest_beyond(current, regime.law, unit, low, high) catch problem {
    // If the law gives out this close to the present range, no shorter step will get past that.
    if max(current.low - low, high - current.high) <= 1e-9 * (current.high + unit) { fail problem }
    return :past_the_law
  }

  fastest = max(current.fastest, started)

  // This keeps the search short, whichever laws a caller's program has.
  prove if is_short_enough(from, to, fastest, regime.options) {
    is_safe_top_speed(from, to, fastest, current, regime)
  } by {
    faster_is_limit_too(started, fastest, current, regime.law, unit, low, high)
  }

  :fastest(fastest)
}

fn fastest_beyond(current: Waves, law: Law, unit: F64, low: F64, high: F64) -> F64 fails Problem {
  claim if succeeds {
    result >= 0.0 and is_limit_beyond(result, current, law, unit, low, high)
  }

  var fastest = 0.0
  if low < current.low {
    fastest = survey.fastest_between(law, low, current.low, unit)
  }

  // A step that's far too long leads to a vast range, so each doubling gets a survey of its own.
  var covered = current.high
  spec var doublings = Doublings { count: 0 }
  while covered < high {
    invariant fastest >= 0.0
    invariant identical(covered, doubled(current.high, unit, high, doublings.count))
    invariant is_limit_above(fastest, law, current.high, unit, high, doublings)

    next = min(2.0 * covered + unit, high)
    fastest = max(fastest, survey.fastest_between(law, covered, next, unit))
    covered = next
    spec doublings = Doublings { count: doublings.count + 1 }
  }

  fastest
}
