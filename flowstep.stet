// Advances a one-dimensional conservation law by finite volumes, and accounts for every unit.

pub module

part promises

import ./core/boundary as boundaries
import ./core/cells { Cells }
import ./core/grains { Flow }
import ./core/join as joining { Join }
import ./core/law as laws
import ./core/limiter as limiters
import ./core/options as settings
import ./core/plan
import ./core/problem
import ./core/stability
import ./core/stretch as layout { Regime }
import ./core/tick { Tick }

pub type Boundary = boundaries.Boundary
pub type Cap = joining.Cap
pub type CapProblem = problem.CapProblem
pub type Count = cells.Count
pub type Crossings = cells.Crossings
pub type End = boundaries.End
pub type JoinCount = cells.JoinCount
pub type Law = laws.Law
pub type Ledger = cells.Ledger
pub type Limiter = limiters.Limiter
pub type Options = settings.Options
pub type Problem = problem.Problem
pub type Setting = problem.Setting
pub type Step = stability.Step
pub type Stretch = layout.Stretch

// The cells at one time, with the ledger and the count of steps from the start up to then.
pub data Snapshot { time: F64, amounts: List<Int>, ledger: Ledger, steps: Int }

// The ledger is for the whole run, so it's the same as the last snapshot's.
pub data Solution { snapshots: List<Snapshot>, ledger: Ledger }

// A snapshot that also has the counts at each join. It's a type of its own because a new field in
// Snapshot would break a caller's pattern that names all of them.
pub data RowSnapshot {
  time: F64,
  amounts: List<Int>,
  ledger: Ledger,
  counts: List<JoinCount>,
  steps: Int,
}

pub data RowSolution { snapshots: List<RowSnapshot>, ledger: Ledger }

// Starts from `amounts` at time 0, and returns a snapshot at each of `times`, which must be in
// order.
pub fn solve(
  amounts: [Int],
  take law: Law,
  boundary: Boundary,
  times: [F64],
  options: Options = Options {},
) -> Solution fails Problem {
  claim if succeeds {
    result.snapshots.size == times.size and every at, snapshot in result.snapshots {
      snapshot.time == times[at]
        and snapshot.accounts_for(amounts.size, amounts.sum())
        and snapshot.is_reached_from(amounts, law, boundary, options)
    }
  }

  claim if succeeds { ledgers_follow(result.snapshots, boundary) }
  claim if succeeds and result.snapshots.last() is some(last) { result.ledger == last.ledger }

  var stepper = Stepper(amounts, law, boundary, options)
  check_times(times)

  spec start = stepper
  var snapshots = List<Snapshot>()
  for time in times {
    invariant identical(stepper.boundary, boundary) and start.leads_to(stepper)
    invariant stepper.ledger() == (snapshots.last()?.ledger else Ledger {})

    stepper.advance_to(time)
    snapshots.push(stepper.snapshot())
  }

  Solution { snapshots, ledger: stepper.ledger() }
}

// The same as `solve`, for a row of one or more stretches, from left to right.
pub fn solve_row(
  stretches: [Stretch],
  boundary: Boundary,
  times: [F64],
  options: Options = Options {},
  caps: [Cap] = [],
) -> RowSolution fails Problem | CapProblem {
  claim if succeeds {
    result.snapshots.size == times.size and every at, snapshot in result.snapshots {
      snapshot.time == times[at]
        and snapshot.accounts_for(stretches)
        and snapshot.is_reached_from(stretches, boundary, options, caps)
    }
  }

  claim if succeeds { tallies_follow(result.snapshots, boundary, caps) }
  claim if succeeds and result.snapshots.last() is some(last) { result.ledger == last.ledger }

  var stepper = Stepper.of_row(stretches, boundary, options, caps)
  check_times(times)

  spec start = stepper
  var snapshots = List<RowSnapshot>()
  for time in times {
    invariant identical(stepper.boundary, boundary) and start.leads_to(stepper)
    invariant identical(stepper.joins, start.joins) and stepper.row.balances_with(start.row)
    invariant stepper.starting_total() == start.starting_total()
    invariant stepper.ledger() == (snapshots.last()?.ledger else Ledger {})
    invariant if snapshots.last() is some(last) { last.counts == stepper.counts() }
    invariant counts_may_follow(stepper.counts(), start.counts(), start.joins)
    invariant tallies_follow(snapshots, boundary, caps)
    invariant every snapshot in snapshots {
      snapshot.accounts_for(stretches)
        and snapshot.is_reached_from(stretches, boundary, options, caps)
    }

    stepper.advance_to(time)
    snapshot = stepper.row_snapshot()
    proof books_balance(snapshot, stepper, start, stretches)
    snapshots.push(snapshot)
  }

  RowSolution { snapshots, ledger: stepper.ledger() }
}

// A row of cells, from left to right, whose time starts at 0.
pub type Stepper {
  row: Cells,
  regimes: List<Regime>,
  joins: List<Join>,
  ticks: Int = 0,         // These have been reached, or stood in for.
  pub readonly law: Law,  // If there are several stretches, this is the first one's.
  pub readonly boundary: Boundary,
  pub readonly options: Options,
  pub readonly time: F64 = 0.0,
  pub readonly steps: Int = 0,
}
  claim plan.fit(@row, @regimes, @joins.size, @boundary) and @time >= 0.0
  claim @options.is_valid() and every regime in @regimes { regime.options.is_valid() }
  claim every method {
    @starting_total() == (old self).starting_total()
      and @amounts().size == (old self).amounts().size
  }

  // Each stretch's books balance.
  claim every method { @row.balances_with(old @row) }

  // What the caller passed stays as it was. Only `set_ends` changes the ends, and `set_cap` a cap.
  claim every method {
    identical(@regimes, old @regimes)
      and identical(@law, old @law)
      and identical(@options, old @options)
  }
  claim every method except [set_ends] { identical(@boundary, old @boundary) }
  claim every method except [set_cap] { identical(@joins, old @joins) }

  // Only a step uses up a tick.
  claim every method except [step_toward, advance_to] { @ticks == old @ticks }

  claim every method { may_follow(@ledger(), (old self).ledger(), old @boundary) }
  claim every method {
    counts_may_follow(@counts(), (old self).counts(), old @joins)
  }

pub fn Stepper.new(
  amounts: [Int],
  take law: Law,
  boundary: Boundary,
  options: Options = Options {},
) -> Stepper fails Problem {
  claim if succeeds { result.is_start_of(amounts, law, boundary, options) }

  // A start is refused if it's bad, and only then.
  claim succeeds
    == (amounts.size > 0
      and amounts.all(amount => amount >= 0)
      and amounts.sum() <= Int.max_value()
      and law.is_valid()
      and boundary.is_valid()
      and options.is_valid())

  if amounts.is_empty() { fail :no_cells }
  begin(amounts, [0, amounts.size], [Regime { law, options }], boundary, options)
}

// Starts a row of one or more stretches, from left to right.
pub fn Stepper.of_row(
  stretches: [Stretch],
  boundary: Boundary,
  options: Options = Options {},
  caps: [Cap] = [],
) -> Stepper fails Problem | CapProblem {
  claim if succeeds { result.is_start_of_row(stretches, boundary, options, caps) }

  // A start is refused if it's bad, and only then.
  claim succeeds == is_valid_row(stretches, boundary, options, caps)

  if stretches.is_empty() or stretches.any(stretch => stretch.amounts.is_empty()) { fail :no_cells }
  (amounts, edges) = layout.end_to_end(stretches)
  regimes = stretches.map(stretch => layout.regime_of(stretch, options))
  var stepper = begin(amounts, edges, regimes, boundary, options)
  spec uncapped = stepper
  for at, cap in caps {
    invariant identical(stepper.row, uncapped.row) and identical(stepper.regimes, uncapped.regimes)
    invariant stepper.is_unstarted(boundary, options) and stepper.has_caps(caps[..at])
    invariant every done in 0..at { caps[done].is_valid(stepper.joins.size) }

    stepper.set_cap(cap.join, cap.rate)
  }

  stepper
}

fn begin(
  amounts: [Int],
  edges: [Size],
  take regimes: List<Regime>,
  boundary: Boundary,
  options: Options,
) -> Stepper fails Problem {
  proved require cells.divide(edges, amounts.size), regimes.size == edges.size - 1
  claim if succeeds {
    result.amounts() == amounts
      and result.row.edges == edges
      and identical(result.regimes, regimes)
      and identical(result.law, regimes[0].law)
      and result.is_unstarted(boundary, options)
      and result.has_caps([])
  }

  claim succeeds
    == (are_countable(amounts)
      and boundary.is_valid()
      and options.is_valid()
      and every regime in regimes { regime.law.is_valid() and regime.options.is_valid() })

  if amounts.find_where(amount => amount < 0) is some(cell) { fail :negative_amount(cell) }
  for regime in regimes { regime.law.check() }
  boundary.check()
  for regime in regimes { regime.options.check() }
  options.check()
  row = Cells.new(amounts, edges, boundary is :ring) else fail :too_many_units
  joins = joining.between(regimes, row.is_ring)
  Stepper { row, law: regimes[0].law, regimes, joins, boundary, options }
}

// The whole units in each cell now.
pub fn Stepper.amounts(self) -> [Int] {
  claim result.sum() == @starting_total() + @ledger().inflow() - @ledger().outflow()
  claim every amount in result { amount >= 0 }

  @row.amounts
}

// The whole units that have crossed each end since the start.
pub fn Stepper.ledger(self) -> Ledger { @row.ledger }

// The whole units that have crossed each join since the start.
pub fn Stepper.counts(self) -> [JoinCount] { @row.counts }

pub fn Stepper.starting_total(self) -> Int { @row.starting_total }

pub fn Stepper.snapshot(self) -> Snapshot {
  claim result.accounts_for(@amounts().size, @starting_total()) and result.shows(self)

  Snapshot { time: @time, amounts: @row.amounts, ledger: @row.ledger, steps: @steps }
}

pub fn Stepper.row_snapshot(self) -> RowSnapshot {
  claim result.shows(self)

  RowSnapshot {
    time: @time,
    amounts: @row.amounts,
    ledger: @row.ledger,
    counts: @row.counts,
    steps: @steps,
  }
}

// Changes what happens at the ends from now on, as when a light turns green. No fraction is lost.
pub fn Stepper.set_ends(edit self, left: End, right: End) fails Problem {
  spec ends = Boundary.ends(left, right)

  claim succeeds == (old @boundary is not :ring and ends.is_valid())
  claim identical(@boundary, if succeeds { ends } else { old @boundary })
  claim identical(@row, old @row) and identical(@time, old @time) and @steps == old @steps

  if @row.is_ring { fail :ring_has_no_ends }
  boundary = Boundary.ends(left, right)
  boundary.check()
  @boundary = boundary
}

// Sets the most units that may cross a join in one unit of time from now on, or lifts that limit if
// `rate` is none. No fraction is lost.
pub fn Stepper.set_cap(edit self, join: Int, rate: F64?) fails CapProblem {
  claim succeeds == (0 <= join < @counts().size and joining.is_valid_cap(rate))
  claim if fails { identical(self, old self) }
  claim identical(@row, old @row) and identical(@time, old @time) and @steps == old @steps
  claim if succeeds {
    every at, before in old @joins {
      @joins[at].has_sides_of(before)
        and identical(@joins[at].cap, if at == join { rate } else { before.cap })
    }
  }

  if not (0 <= join < @joins.size) { fail :no_such_join(join) }
  @joins[join].set_cap(rate)
}

// Takes the longest stable step that doesn't pass `target` or the next tick, or returns none if
// `target` is the time already. A target within a millionth of a tick stands in for that tick, and
// a step that would end between the two goes at most halfway instead. A failure changes nothing.
pub fn Stepper.step_toward(edit self, target: F64) -> Step? fails Problem {
  claim if fails or result is none { identical(self, old self) }
  claim if succeeds and result is none { @time == target }
  claim if succeeds and result is some(step) {
    step.to <= target and (old self).steps_to(self, step)
  }

  claim if succeeds and result is not none { (old self).keeps_to_tick(self, target) }

  check_time(target, @time)
  if target == @time { return none }

  next_tick = Tick.nth(@ticks + 1, @options.tick)
  (step, flows) = @plan_step(target, next_tick)

  spec before = self
  if not @row.transfer(flows) { fail :too_many_units }
  @time = step.to
  @steps += 1
  if next_tick.is_reached(step.to, target) { @ticks += 1 }

  // These keep the search short, whichever laws a caller's program has.
  proof ticks_are_kept(before, self, target)
  prove before.flows_into(self, step)

  step
}

// A step that ends between a tick and the later time that stands in for it would leave a sliver of
// a step after it. So that one is planned again, to go at most halfway.
fn Stepper.plan_step(self, target: F64, next_tick: Tick) -> (Step, List<Flow>) fails Problem {
  // These pass on the claims of `plan.next_step`, which keeps the search short in `step_toward`.
  claim if succeeds {
    result.0.from == @time and @time < result.0.to <= next_tick.stop_toward(target)
  }

  claim if succeeds { plan.is_stable(result.0, @row, @regimes, @joins, @boundary) }
  claim if succeeds {
    any wanted: List<Flow> {
      plan.calls_for(wanted, @row, @regimes, @joins, @boundary, result.0.to - @time)
        and @row.grants(result.1, wanted)
    }
  }

  claim if succeeds and @row.is_ring { result.1[0] == result.1[@row.amounts.size] }
  claim if succeeds { plan.stop_at_closed_joins(result.1, @row, @joins) }

  stop = next_tick.stop_toward(target)
  (step, flows) = plan.next_step(@row, @regimes, @joins, @boundary, @time, stop)
  leaves_sliver = next_tick.time <= step.to < stop
  if not leaves_sliver { return (step, flows) }

  halfway = min(@time + (stop - @time) / 2.0, step.to)
  plan.next_step(@row, @regimes, @joins, @boundary, @time, halfway)
}

// Steps until the time is exactly `target`. After a failure, the steps before it stay taken.
pub fn Stepper.advance_to(edit self, target: F64) fails Problem {
  claim if succeeds { @time == target }
  claim (old self).leads_to(self)
  claim every start: Stepper {
    if start.leads_to(old self) { start.leads_to(self) }
  }

  loop {
    spec before = self
    step = @step_toward(target) else return
    prove every start: Stepper {
      if start.leads_to(before) { start.leads_to(self) }
    } by {
      leads_on(start, before, self, step)
    }
  }
}

// A bad time is refused at once, and not after a long run up to it.
fn check_times(times: [F64]) fails Problem {
  for at, time in times {
    check_time(time, if at == 0 { 0.0 } else { times[at - 1] })
  }
}

fn check_time(time: F64, earliest: F64) fails Problem {
  if not (time.is_finite() and time >= earliest) { fail :bad_time(time) }
}
