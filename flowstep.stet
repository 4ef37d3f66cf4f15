// Advances a one-dimensional conservation law by finite volumes, and accounts for every unit.

pub module

part promises

import ./core/boundary as boundaries
import ./core/cells { Cells }
import ./core/law as laws
import ./core/limiter as limiters
import ./core/options as settings
import ./core/problem
import ./core/stability
import ./core/stretch { Regime }
import ./core/waves { Waves }

pub type Boundary = boundaries.Boundary
pub type Count = cells.Count
pub type Crossings = cells.Crossings
pub type End = boundaries.End
pub type Law = laws.Law
pub type Ledger = cells.Ledger
pub type Limiter = limiters.Limiter
pub type Options = settings.Options
pub type Problem = problem.Problem
pub type Setting = problem.Setting
pub type Step = stability.Step

// The cells at one time, with the ledger and the count of steps from the start up to then.
pub data Snapshot { time: F64, amounts: List<Int>, ledger: Ledger, steps: Int }

// The ledger is for the whole run, so it's the same as the last snapshot's.
pub data Solution { snapshots: List<Snapshot>, ledger: Ledger }

// Starts from `amounts` at time 0, and returns a snapshot at each of `times`, which must be in
// order.
pub fn solve(
  amounts: [Int],
  take law: Law,
  boundary: Boundary,
  times: [F64],
  options: Options = Options {},
) -> Solution fails Problem {
  claim if succeeds {
    result.snapshots.size == times.size and every at, snapshot in result.snapshots {
      snapshot.time == times[at]
        and snapshot.accounts_for(amounts.size, amounts.sum())
        and snapshot.is_reached_from(amounts, law, boundary, options)
    }
  }

  claim if succeeds { ledgers_follow(result.snapshots, boundary) }
  claim if succeeds and result.snapshots.last() is some(last) { result.ledger == last.ledger }

  var stepper = Stepper(amounts, law, boundary, options)

  // A bad time is refused now, and not after a long run up to it.
  for at, time in times {
    check_time(time, if at == 0 { 0.0 } else { times[at - 1] })
  }

  spec start = stepper
  var snapshots = List<Snapshot>()
  for time in times {
    invariant identical(stepper.boundary, boundary) and start.leads_to(stepper)
    invariant stepper.ledger() == (snapshots.last()?.ledger else Ledger {})

    stepper.advance_to(time)
    snapshots.push(stepper.snapshot())
  }

  Solution { snapshots, ledger: stepper.ledger() }
}

// A row of cells, from left to right, whose time starts at 0.
pub type Stepper {
  row: Cells,
  regimes: List<Regime>,
  pub readonly law: Law,
  pub readonly boundary: Boundary,
  pub readonly options: Options,
  pub readonly time: F64 = 0.0,
  pub readonly steps: Int = 0,
}
  claim @row.is_ring == (@boundary is :ring) and @options.is_valid()
  claim every method {
    @starting_total() == (old self).starting_total()
      and @amounts().size == (old self).amounts().size
  }

  // What the caller passed stays as it was, and only `set_ends` changes the ends.
  claim every method {
    identical(@regimes, old @regimes)
      and identical(@law, old @law)
      and identical(@options, old @options)
  }
  claim every method except [set_ends] { identical(@boundary, old @boundary) }

  claim every method { may_follow(@ledger(), (old self).ledger(), old @boundary) }

pub fn Stepper.new(
  amounts: [Int],
  take law: Law,
  boundary: Boundary,
  options: Options = Options {},
) -> Stepper fails Problem {
  claim if succeeds { result.is_start_of(amounts, law, boundary, options) }

  // A start is refused if it's bad, and only then.
  claim succeeds
    == (amounts.size > 0
      and amounts.all(amount => amount >= 0)
      and amounts.sum() <= Int.max_value()
      and law.is_valid()
      and boundary.is_valid()
      and options.is_valid())

  if amounts.is_empty() { fail :no_cells }
  if amounts.find_where(amount => amount < 0) is some(cell) { fail :negative_amount(cell) }
  law.check()
  boundary.check()
  options.check()
  row = Cells.new(amounts, [0, amounts.size], boundary is :ring) else fail :too_many_units
  Stepper { row, regimes: [Regime { law, options }], law, boundary, options }
}

// The whole units in each cell now.
pub fn Stepper.amounts(self) -> [Int] {
  claim result.sum() == @starting_total() + @ledger().inflow() - @ledger().outflow()
  claim every amount in result { amount >= 0 }

  @row.amounts
}

// The whole units that have crossed each end since the start.
pub fn Stepper.ledger(self) -> Ledger { @row.ledger }

pub fn Stepper.starting_total(self) -> Int { @row.starting_total }

pub fn Stepper.snapshot(self) -> Snapshot {
  claim result.accounts_for(@amounts().size, @starting_total()) and result.shows(self)

  Snapshot { time: @time, amounts: @row.amounts, ledger: @row.ledger, steps: @steps }
}

// Changes what happens at the ends from now on, as when a light turns green. No fraction is lost.
pub fn Stepper.set_ends(edit self, left: End, right: End) fails Problem {
  spec ends = Boundary.ends(left, right)

  claim succeeds == (old @boundary is not :ring and ends.is_valid())
  claim identical(@boundary, if succeeds { ends } else { old @boundary })
  claim identical(@row, old @row) and identical(@time, old @time) and @steps == old @steps

  if @row.is_ring { fail :ring_has_no_ends }
  boundary = Boundary.ends(left, right)
  boundary.check()
  @boundary = boundary
}

// Takes the longest stable step that doesn't pass `target`, or returns none if that's the time
// already. A failure changes nothing.
pub fn Stepper.step_toward(edit self, target: F64) -> Step? fails Problem {
  claim if fails or result is none { identical(self, old self) }
  claim if succeeds and result is none { @time == target }
  claim if succeeds and result is some(step) {
    step.to <= target and (old self).steps_to(self, step)
  }

  check_time(target, @time)
  if target == @time { return none }

  current = [Waves(@row, @row.span(0), @law, @boundary, @options)]
  step = stability.longest_step(current, @regimes, @time, target)
  prove stability.is_stable(step, @row, @row.span(0), @regimes[0], @boundary)
  var flows = current[0].flows(step.to - step.from)
  @row.prevent_overdrafts(edit flows)
  if not @row.transfer(flows) { fail :too_many_units }
  @time = step.to
  @steps += 1
  step
}

// Steps until the time is exactly `target`. After a failure, the steps before it stay taken.
pub fn Stepper.advance_to(edit self, target: F64) fails Problem {
  claim if succeeds { @time == target }
  claim (old self).leads_to(self)
  claim every start: Stepper {
    if start.leads_to(old self) { start.leads_to(self) }
  }

  loop {
    spec before = self
    step = @step_toward(target) else return
    prove every start: Stepper {
      if start.leads_to(before) { start.leads_to(self) }
    } by {
      leads_on(start, before, self, step)
    }
  }
}

fn check_time(time: F64, earliest: F64) fails Problem {
  if not (time.is_finite() and time >= earliest) { fail :bad_time(time) }
}
