// Chooses each step, by the fastest wave that's present or that the step itself would start.

import ./clock
import ./law { Law }
import ./options { Options }
import ./problem { Problem }
import ./survey
import ./waves { Waves }

// A step, and the fastest wave that it had to allow for.
pub data Step { from: F64, to: F64, fastest_wave: F64 }

pub fn longest_step(current: Waves, law: Law, settings: Options, from: F64, target: F64) -> Step
    fails Problem {
  claim if succeeds {
    result.from == from
      and from < result.to <= target
      and result.fastest_wave >= current.fastest
      and (result.to - from) * result.fastest_wave <= settings.courant * settings.cell_width
  }

  reach = settings.courant * settings.cell_width
  var to = clock.step_end(from, target, current.fastest, reach) else fail :step_too_short(from)
  loop {
    started = fastest_started(current, law, 1.0 / settings.cell_width, to - from)
    fastest_wave = max(current.fastest, started)
    if (to - from) * fastest_wave <= reach { return Step { from, to, fastest_wave } }

    // A step that's far too long starts waves that a stable one never would, so it's at most
    // halved.
    half = clock.step_end(from, to, 2.0, to - from) else fail :step_too_short(from)
    to = max(clock.step_end(from, to, fastest_wave, reach) else half, half)
  }
}

// The fastest wave among the densities that a step would newly reach, or infinity if it would go
// where the law or the count can't follow. A road at capacity has no waves at all, and would
// otherwise be driven into a closed end in one huge step. `unit` is the density of a single unit.
fn fastest_started(current: Waves, law: Law, unit: F64, duration: F64) -> F64 fails Problem {
  (low, high) = current.range_after(duration)
  if not (high / unit <= F64(Int.max_value())) { return F64.infinity() }

  fastest_beyond(current, law, unit, low, high) catch problem {
    // If the law gives out this close to the present range, no shorter step will get past that.
    if max(current.low - low, high - current.high) <= 1e-9 * (current.high + unit) { fail problem }
    F64.infinity()
  }
}

fn fastest_beyond(current: Waves, law: Law, unit: F64, low: F64, high: F64) -> F64 fails Problem {
  var fastest = if low < current.low { survey.fastest_between(law, low, current.low) } else { 0.0 }

  // One survey of a vast range could miss all that the law does, so it's taken in doublings.
  var covered = current.high
  while covered < high {
    next = min(2.0 * covered + unit, high)
    fastest = max(fastest, survey.fastest_between(law, covered, next))
    covered = next
  }

  fastest
}
