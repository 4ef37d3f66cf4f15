// Code as a caller may have written it, which a new field, case or signature would stop from
// building.

import flowstep { Law, Ledger, Limiter, Options, Problem, Snapshot, Solution }

test "a pattern can name every field of the options, a solution and a snapshot" {
  Options { cell_width, courant, limiter, tick: _ } = Options {}
  Solution { snapshots, ledger: _ } =
    flowstep.solve([7], Law.drift(1.0), :ring, [1.0], Options { cell_width, courant, limiter })
  Snapshot { time, amounts, ledger, steps } = snapshots[0]
  expect time == 1.0 and amounts == [7] and ledger == Ledger {} and steps == 2
}

fn is_bad_input(problem: Problem) -> Bool {
  match problem {
    :no_cells | :negative_amount(_) | :ring_has_no_ends | :bad_time(_) => true
    :bad_setting(:cell_width | :courant | :reservoir | :feed) => true
    :bad_setting(:speed | :max_density | :exponent | :tick) => true
    :bad_flux(_) | :bad_wave_speed(_) | :too_many_units | :step_too_short(_) => false
  }
}

test "a match can name every problem" {
  expect is_bad_input(:no_cells) and not is_bad_input(:too_many_units)
}

test "a caller can ask which limiter suits a flux" {
  expect Limiter.suited_to(false, false) is :monotonized_central
  expect Limiter.suited_to(true, false) is :minmod
  expect Limiter.suited_to(each(false, true), true) is :first_order
}
