// Advances a one-dimensional conservation law by finite volumes, and accounts for every unit.

pub module

import ./core/boundary as boundaries
import ./core/cells { Cells }
import ./core/law as laws
import ./core/limiter as limiters
import ./core/options as settings
import ./core/problem
import ./core/stability
import ./core/waves { Waves }

pub type Boundary = boundaries.Boundary
pub type Count = cells.Count
pub type Crossings = cells.Crossings
pub type End = boundaries.End
pub type Law = laws.Law
pub type Ledger = cells.Ledger
pub type Limiter = limiters.Limiter
pub type Options = settings.Options
pub type Problem = problem.Problem
pub type Setting = problem.Setting
pub type Step = stability.Step

// The cells at one time, with the ledger and the count of steps from the start up to then.
pub data Snapshot { time: F64, amounts: List<Int>, ledger: Ledger, steps: Int }

// No cell is negative, and the total is the starting total plus inflow minus outflow.
pub spec fn Snapshot.accounts_for(self, cell_count: Int, starting_total: Int) -> Bool {
  inflow = @ledger.left.inflow + @ledger.right.inflow
  outflow = @ledger.left.outflow + @ledger.right.outflow
  @amounts.size == cell_count
    and @amounts.sum() == starting_total + inflow - outflow
    and every amount in @amounts { amount >= 0 }
}

// No count in the ledger has fallen, and nothing has crossed a closed end or left a ring.
pub spec fn may_follow(later: Ledger, earlier: Ledger, boundary: Boundary) -> Bool {
  :ends(left, right) = boundary else return later == earlier
  later.extends(earlier)
    and (left is not :closed or later.left == earlier.left)
    and (right is not :closed or later.right == earlier.right)
}

spec fn ledgers_follow(snapshots: [Snapshot], boundary: Boundary) -> Bool {
  every at, snapshot in snapshots {
    may_follow(snapshot.ledger, Ledger {}, boundary)
      and (at == 0 or may_follow(snapshot.ledger, snapshots[at - 1].ledger, boundary))
  }
}

// Whether stable steps lead to this snapshot, from a start with just these arguments.
pub spec fn Snapshot.is_reached_from(
  self,
  amounts: [Int],
  law: Law,
  boundary: Boundary,
  options: Options,
) -> Bool {
  any start: Stepper, reached: Stepper {
    start.is_start_of(amounts, law, boundary, options)
      and start.leads_to(reached)
      and @shows(reached)
  }
}

spec fn Snapshot.shows(self, stepper: Stepper) -> Bool {
  identical(@time, stepper.time)
    and @amounts == stepper.amounts()
    and @ledger == stepper.ledger()
    and @steps == stepper.steps
}

// The ledger is for the whole run, so it's the same as the last snapshot's.
pub data Solution { snapshots: List<Snapshot>, ledger: Ledger }

// Starts from `amounts` at time 0, and returns a snapshot at each of `times`, which must be in
// order.
pub fn solve(
  amounts: [Int],
  take law: Law,
  boundary: Boundary,
  times: [F64],
  options: Options = Options {},
) -> Solution fails Problem {
  claim if succeeds {
    result.snapshots.size == times.size and every at, snapshot in result.snapshots {
      snapshot.time == times[at]
        and snapshot.accounts_for(amounts.size, amounts.sum())
        and snapshot.is_reached_from(amounts, law, boundary, options)
    }
  }

  claim if succeeds { ledgers_follow(result.snapshots, boundary) }
  claim if succeeds and result.snapshots.last() is some(last) { result.ledger == last.ledger }

  var stepper = Stepper(amounts, law, boundary, options)

  // A bad time is refused now, and not after a long run up to it.
  for at, time in times {
    check_time(time, if at == 0 { 0.0 } else { times[at - 1] })
  }

  spec start = stepper
  var snapshots = List<Snapshot>()
  for time in times {
    invariant identical(stepper.boundary, boundary) and start.leads_to(stepper)
    invariant every snapshot in snapshots {
      snapshot.is_reached_from(amounts, start.law, boundary, options)
    }

    invariant stepper.ledger() == (snapshots.last()?.ledger else Ledger {})
    invariant ledgers_follow(snapshots, boundary)

    stepper.advance_to(time)
    snapshots.push(stepper.snapshot())
  }

  Solution { snapshots, ledger: stepper.ledger() }
}

// A row of cells, from left to right, whose time starts at 0.
pub type Stepper {
  row: Cells,
  pub readonly law: Law,
  pub readonly boundary: Boundary,
  pub readonly options: Options,
  pub readonly time: F64 = 0.0,
  pub readonly steps: Int = 0,
}
  claim @row.is_ring == (@boundary is :ring) and @options.is_valid()
  claim every method {
    @starting_total() == (old self).starting_total()
      and @amounts().size == (old self).amounts().size
  }

  // What the caller passed stays as it was, and only `set_ends` changes the ends.
  claim every method {
    identical(@law, old @law) and identical(@options, old @options)
  }
  claim every method except [set_ends] { identical(@boundary, old @boundary) }

  claim every method { may_follow(@ledger(), (old self).ledger(), old @boundary) }

// Whether this is a run that has yet to take a step, with just what the caller passed.
pub spec fn Stepper.is_start_of(
  self,
  amounts: [Int],
  law: Law,
  boundary: Boundary,
  options: Options,
) -> Bool {
  @amounts() == amounts
    and @starting_total() == amounts.sum()
    and @ledger() == Ledger {}
    and @row.has_no_fractions()
    and @time == 0.0
    and @steps == 0
    and @has_settings(law, boundary, options)
}

spec fn Stepper.has_settings(self, law: Law, boundary: Boundary, options: Options) -> Bool {
  identical(@law, law) and identical(@boundary, boundary) and identical(@options, options)
}

pub fn Stepper.new(
  amounts: [Int],
  take law: Law,
  boundary: Boundary,
  options: Options = Options {},
) -> Stepper fails Problem {
  claim if succeeds { result.is_start_of(amounts, law, boundary, options) }

  // A start is refused if it's bad, and only then.
  claim succeeds
    == (amounts.size > 0
      and amounts.all(amount => amount >= 0)
      and amounts.sum() <= Int.max_value()
      and boundary.is_valid()
      and options.is_valid())

  if amounts.is_empty() { fail :no_cells }
  if amounts.find_where(amount => amount < 0) is some(cell) { fail :negative_amount(cell) }
  boundary.check()
  options.check()
  row = Cells.new(amounts, boundary is :ring) else fail :too_many_units
  Stepper { row, law, boundary, options }
}

// The whole units in each cell now.
pub fn Stepper.amounts(self) -> [Int] {
  claim result.sum() == @starting_total() + @ledger().inflow() - @ledger().outflow()
  claim every amount in result { amount >= 0 }

  @row.amounts
}

// The whole units that have crossed each end since the start.
pub fn Stepper.ledger(self) -> Ledger { @row.ledger }

pub fn Stepper.starting_total(self) -> Int { @row.starting_total }

pub fn Stepper.snapshot(self) -> Snapshot {
  claim result.accounts_for(@amounts().size, @starting_total()) and result.shows(self)

  Snapshot { time: @time, amounts: @row.amounts, ledger: @row.ledger, steps: @steps }
}

// Changes what happens at the ends from now on, as when a light turns green. No fraction is lost.
pub fn Stepper.set_ends(edit self, left: End, right: End) fails Problem {
  spec ends = Boundary.ends(left, right)

  claim succeeds == (old @boundary is not :ring and ends.is_valid())
  claim identical(@boundary, if succeeds { ends } else { old @boundary })
  claim identical(@row, old @row) and identical(@time, old @time) and @steps == old @steps

  if @row.is_ring { fail :ring_has_no_ends }
  boundary = Boundary.ends(left, right)
  boundary.check()
  @boundary = boundary
}

// Whether `after` has all that the law and the ends move in `step`, down to the last fraction, but
// for what an emptied cell couldn't give. Its ledger has what crossed each end in each direction.
pub spec fn Stepper.flows_into(self, after: Stepper, step: Step) -> Bool {
  Waves(@row, @law, @boundary, @options) returns current
    and current.flows(step.to - step.from) returns wanted
    and waves.obey_ends(wanted, @boundary, step.to - step.from)
    and after.row.follows(@row, wanted)
}

// Whether `step` is stable, starts at this run's time, and makes it into `after`.
pub spec fn Stepper.steps_to(self, after: Stepper, step: Step) -> Bool {
  step.from == @time
    and step.from < step.to
    and step.to == after.time
    and after.steps == @steps + 1
    and after.has_settings(@law, @boundary, @options)
    and stability.is_stable(step, @row, @law, @boundary, @options)
    and @flows_into(after, step)
}

// Whether `later` is reached by such steps alone, so that no time passes without one.
pub spec fn Stepper.leads_to(self, later: Stepper) -> Bool {
  decreases later.steps - @steps

  if later.steps <= @steps { return identical(later, self) }
  any before: Stepper, step: Step {
    before.steps == later.steps - 1 and @leads_to(before) and before.steps_to(later, step)
  }
}

// Takes the longest stable step that doesn't pass `target`, or returns none if that's the time
// already. A failure changes nothing.
pub fn Stepper.step_toward(edit self, target: F64) -> Step? fails Problem {
  claim if fails or result is none { identical(self, old self) }
  claim if succeeds and result is none { @time == target }
  claim if succeeds and result is some(step) {
    step.to <= target and (old self).steps_to(self, step)
  }

  check_time(target, @time)
  if target == @time { return none }

  current = Waves(@row, @law, @boundary, @options)
  step = stability.longest_step(current, @law, @options, @time, target)
  prove stability.is_stable(step, @row, @law, @boundary, @options)
  var flows = current.flows(step.to - step.from)
  @row.prevent_overdrafts(edit flows)
  if not @row.transfer(flows) { fail :too_many_units }
  @time = step.to
  @steps += 1
  step
}

// Steps until the time is exactly `target`. After a failure, the steps before it stay taken.
pub fn Stepper.advance_to(edit self, target: F64) fails Problem {
  claim if succeeds { @time == target }
  claim (old self).leads_to(self)
  claim every start: Stepper {
    if start.leads_to(old self) { start.leads_to(self) }
  }

  loop {
    invariant (old self).leads_to(self)
    invariant every start: Stepper {
      if start.leads_to(old self) { start.leads_to(self) }
    }

    spec before = self
    step = @step_toward(target) else return
    prove every start: Stepper {
      if start.leads_to(before) { start.leads_to(self) }
    } by {
      leads_on(start, before, self, step)
    }
  }
}

proof fn leads_on(start: Stepper, before: Stepper, after: Stepper, step: Step) {
  require start.leads_to(before), before.steps_to(after, step)
  claim start.leads_to(after)
}

fn check_time(time: F64, earliest: F64) fails Problem {
  if not (time.is_finite() and time >= earliest) { fail :bad_time(time) }
}
