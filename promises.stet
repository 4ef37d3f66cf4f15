// The terms of the package's claims. A caller's own claims can use those that are public.

part of flowstep

// No cell is negative, and the total is the starting total plus inflow minus outflow.
pub spec fn Snapshot.accounts_for(self, cell_count: Int, starting_total: Int) -> Bool {
  inflow = @ledger.left.inflow + @ledger.right.inflow
  outflow = @ledger.left.outflow + @ledger.right.outflow
  @amounts.size == cell_count
    and @amounts.sum() == starting_total + inflow - outflow
    and every amount in @amounts { amount >= 0 }
}

// No count in the ledger has fallen, and nothing has crossed a closed end or left a ring.
pub spec fn may_follow(later: Ledger, earlier: Ledger, boundary: Boundary) -> Bool {
  :ends(left, right) = boundary else return later == earlier
  later.extends(earlier)
    and (left is not :closed or later.left == earlier.left)
    and (right is not :closed or later.right == earlier.right)
}

// No count at a join has fallen, and nothing has crossed a closed one.
spec fn counts_may_follow(later: [JoinCount], earlier: [JoinCount], joins: [Join]) -> Bool {
  later.size == earlier.size == joins.size
    and every at, join in joins { later[at].may_follow(earlier[at], join.cap) }
}

spec fn ledgers_follow(snapshots: [Snapshot], boundary: Boundary) -> Bool {
  every at, snapshot in snapshots {
    may_follow(snapshot.ledger, Ledger {}, boundary)
      and (at == 0 or may_follow(snapshot.ledger, snapshots[at - 1].ledger, boundary))
  }
}

// Whether stable steps lead to this snapshot, from a start with just these arguments.
pub spec fn Snapshot.is_reached_from(
  self,
  amounts: [Int],
  law: Law,
  boundary: Boundary,
  options: Options,
) -> Bool {
  any start: Stepper, reached: Stepper {
    start.is_start_of(amounts, law, boundary, options)
      and start.leads_to(reached)
      and @shows(reached)
  }
}

spec fn Snapshot.shows(self, stepper: Stepper) -> Bool {
  identical(@time, stepper.time)
    and @amounts == stepper.amounts()
    and @ledger == stepper.ledger()
    and @steps == stepper.steps
}

// Whether this is a run that has yet to take a step, with just what the caller passed.
pub spec fn Stepper.is_start_of(
  self,
  amounts: [Int],
  law: Law,
  boundary: Boundary,
  options: Options,
) -> Bool {
  @amounts() == amounts
    and @is_unstarted(boundary, options)
    and identical(@law, law)
    and @regimes.size == 1
    and identical(@regimes[0], Regime { law, options })
}

spec fn Stepper.is_unstarted(self, boundary: Boundary, options: Options) -> Bool {
  @starting_total() == @amounts().sum()
    and @ledger() == Ledger {}
    and @counts().all(count => count == JoinCount {})
    and @row.has_no_fractions()
    and @time == 0.0
    and @steps == 0
    and @ticks == 0
    and identical(@boundary, boundary)
    and identical(@options, options)
}

spec fn Stepper.has_settings(self, law: Law, boundary: Boundary, options: Options) -> Bool {
  identical(@law, law) and identical(@boundary, boundary) and identical(@options, options)
}

// Whether `later` is reached from this run by stable steps alone, as `steps_to` defines them, so
// that no time passes without one.
pub spec fn Stepper.leads_to(self, later: Stepper) -> Bool {
  decreases later.steps - @steps

  if later.steps <= @steps { return identical(later, self) }
  any before: Stepper, step: Step {
    before.steps == later.steps - 1 and @leads_to(before) and before.steps_to(later, step)
  }
}

proof fn leads_on(start: Stepper, before: Stepper, after: Stepper, step: Step) {
  require start.leads_to(before), before.steps_to(after, step)
  claim start.leads_to(after)

  // These only keep the search short.
  prove start.steps <= before.steps and before.steps == after.steps - 1
  prove any last: Stepper, taken: Step {
    last.steps == after.steps - 1 and start.leads_to(last) and last.steps_to(after, taken)
  }
}

// Whether `step` is stable, misses no tick, starts at this run's time, and makes it into `after`.
pub spec fn Stepper.steps_to(self, after: Stepper, step: Step) -> Bool {
  step.from == @time
    and step.from < step.to
    and step.to == after.time
    and after.steps == @steps + 1
    and after.has_settings(@law, @boundary, @options)
    and identical(after.regimes, @regimes)
    and identical(after.joins, @joins)
    and plan.is_stable(step, @row, @regimes, @joins, @boundary)
    and @flows_into(after, step)
    and @misses_no_tick(after)
}

// The nth tick falls at n times the tick's length.
spec fn Stepper.next_tick_time(self, length: F64) -> F64 { F64(@ticks + 1) * length }

spec fn Stepper.is_near_next_tick(self, time: F64, length: F64) -> Bool {
  (time - @next_tick_time(length)).abs() <= length * 0.000001
}

// A step either ends before the next tick, or uses up just that one and ends within a millionth of
// it.
spec fn Stepper.misses_no_tick(self, after: Stepper) -> Bool {
  opaque

  length = @options.tick else return true
  if after.ticks == @ticks { return after.time < @next_tick_time(length) }
  after.ticks == @ticks + 1 and @is_near_next_tick(after.time, length)
}

// A step uses up the next tick if it ends on a target that stands in for it. With any other target,
// it does so only by ending at exactly the tick's time.
spec fn Stepper.keeps_to_tick(self, after: Stepper, target: F64) -> Bool {
  length = @options.tick else return true
  if @is_near_next_tick(target, length) { return after.time < target or after.ticks > @ticks }
  (after.ticks > @ticks) == (after.time == @next_tick_time(length))
}

proof fn ticks_are_kept(before: Stepper, after: Stepper, target: F64) {
  require target.is_finite()
  require if before.options.tick is some(length) {
    next = Tick { time: before.next_tick_time(length), leeway: 1e-6 * length }
    after.time <= next.stop_toward(target)
      and after.ticks == before.ticks + (if next.is_reached(after.time, target) { 1 } else { 0 })
  }

  claim before.misses_no_tick(after) and before.keeps_to_tick(after, target)
}

// Whether `after` has all that the laws, joins and ends move in `step`, down to the last fraction,
// but for what an emptied cell couldn't give. Its ledger and counts have what crossed each end and
// join in each direction.
pub spec fn Stepper.flows_into(self, after: Stepper, step: Step) -> Bool {
  any wanted: List<Flow> {
    plan.calls_for(wanted, @row, @regimes, @joins, @boundary, step.to - step.from)
      and after.row.follows(@row, wanted)
  }
}

// The rest are the terms for a row of stretches.

spec fn is_valid_row(
  stretches: [Stretch],
  boundary: Boundary,
  options: Options,
  caps: [Cap],
) -> Bool {
  join_count = if boundary is :ring and stretches.size > 1 {
    stretches.size
  } else {
    stretches.size - 1
  }

  stretches.size > 0
    and (every stretch in stretches { stretch.is_valid() })
    and are_countable(stretches.flat_map(stretch => stretch.amounts))
    and boundary.is_valid()
    and options.is_valid()
    and every cap in caps { cap.is_valid(join_count) }
}

spec fn are_countable(amounts: [Int]) -> Bool {
  amounts.all(amount => amount >= 0) and amounts.sum() <= Int.max_value()
}

pub spec fn Stepper.is_start_of_row(
  self,
  stretches: [Stretch],
  boundary: Boundary,
  options: Options,
  caps: [Cap],
) -> Bool {
  @holds(stretches)
    and @is_unstarted(boundary, options)
    and @has_caps(caps)
    and every at, stretch in stretches {
      cell_width = stretch.cell_width else options.cell_width
      identical(@regimes[at], Regime {
        law: stretch.law,
        options: Options { ..options, cell_width },
      })
    }
}

spec fn Stepper.holds(self, stretches: [Stretch]) -> Bool {
  @amounts() == stretches.flat_map(stretch => stretch.amounts)
    and layout.is_laid_out(stretches, @amounts(), @row.edges)
}

spec fn Stepper.has_caps(self, caps: [Cap]) -> Bool {
  every at, join in @joins { identical(join.cap, joining.cap_on(at, caps)) }
}

// Whether stable steps lead to this snapshot, from a start with just these arguments.
pub spec fn RowSnapshot.is_reached_from(
  self,
  stretches: [Stretch],
  boundary: Boundary,
  options: Options,
  caps: [Cap],
) -> Bool {
  any start: Stepper, reached: Stepper {
    start.is_start_of_row(stretches, boundary, options, caps)
      and start.leads_to(reached)
      and @shows(reached)
  }
}

spec fn RowSnapshot.shows(self, stepper: Stepper) -> Bool {
  @without_counts().shows(stepper) and @counts == stepper.counts()
}

spec fn RowSnapshot.without_counts(self) -> Snapshot {
  Snapshot { time: @time, amounts: @amounts, ledger: @ledger, steps: @steps }
}

// No cell is negative, and the books balance, for the whole row and for each stretch.
pub spec fn RowSnapshot.accounts_for(self, stretches: [Stretch]) -> Bool {
  opaque

  start = stretches.flat_map(stretch => stretch.amounts)
  @without_counts().accounts_for(start.size, start.sum()) and every at, stretch in stretches {
    (from, to) = (layout.first_cell(stretches, at), layout.first_cell(stretches, at + 1))
    0 <= from <= to <= @amounts.size
      and @amounts[from..to].sum()
        == stretch.amounts.sum()
          + cells.net_crossing(at, stretches.size, @counts, @ledger)
          - cells.net_crossing(at + 1, stretches.size, @counts, @ledger)
  }
}

proof fn books_balance(
  snapshot: RowSnapshot,
  reached: Stepper,
  start: Stepper,
  stretches: [Stretch],
) {
  require start.holds(stretches), start.is_unstarted(start.boundary, start.options)
  require reached.row.balances_with(start.row), reached.starting_total() == start.starting_total()
  require snapshot.shows(reached)
  claim snapshot.accounts_for(stretches)

  prove every at, stretch in stretches { start.row.opening_balance(at) == stretch.amounts.sum() }
  prove every at, stretch in stretches { reached.row.opening_balance(at) == stretch.amounts.sum() }
}

// Nothing in the ledger or the counts falls, and nothing crosses a closed end or join.
spec fn tallies_follow(snapshots: [RowSnapshot], boundary: Boundary, caps: [Cap]) -> Bool {
  every at, snapshot in snapshots {
    snapshot.may_follow(Ledger {}, [], boundary, caps)
      and (at == 0
        or snapshot.may_follow(snapshots[at - 1].ledger, snapshots[at - 1].counts, boundary, caps))
  }
}

// Any join that `counts` leaves out had counted nothing.
spec fn RowSnapshot.may_follow(
  self,
  ledger: Ledger,
  counts: [JoinCount],
  boundary: Boundary,
  caps: [Cap],
) -> Bool {
  may_follow(@ledger, ledger, boundary) and every join, count in @counts {
    count.may_follow(counts.get(join) else JoinCount {}, joining.cap_on(join, caps))
  }
}
