// The terms of the package's claims. A caller's own claims can use those that are public.

part of flowstep

// No cell is negative, and the total is the starting total plus inflow minus outflow.
pub spec fn Snapshot.accounts_for(self, cell_count: Int, starting_total: Int) -> Bool {
  inflow = @ledger.left.inflow + @ledger.right.inflow
  outflow = @ledger.left.outflow + @ledger.right.outflow
  @amounts.size == cell_count
    and @amounts.sum() == starting_total + inflow - outflow
    and every amount in @amounts { amount >= 0 }
}

// No count in the ledger has fallen, and nothing has crossed a closed end or left a ring.
pub spec fn may_follow(later: Ledger, earlier: Ledger, boundary: Boundary) -> Bool {
  :ends(left, right) = boundary else return later == earlier
  later.extends(earlier)
    and (left is not :closed or later.left == earlier.left)
    and (right is not :closed or later.right == earlier.right)
}

// No count at a join has fallen, and nothing has crossed a closed one.
spec fn counts_may_follow(later: [JoinCount], earlier: [JoinCount], joins: [Join]) -> Bool {
  later.size == earlier.size == joins.size
    and every at, join in joins { later[at].may_follow(earlier[at], join.cap) }
}

spec fn ledgers_follow(snapshots: [Snapshot], boundary: Boundary) -> Bool {
  every at, snapshot in snapshots {
    may_follow(snapshot.ledger, Ledger {}, boundary)
      and (at == 0 or may_follow(snapshot.ledger, snapshots[at - 1].ledger, boundary))
  }
}

// Whether stable steps lead to this snapshot, from a start with just these arguments.
pub spec fn Snapshot.is_reached_from(
  self,
  amounts: [Int],
  law: Law,
  boundary: Boundary,
  options: Options,
) -> Bool {
  any start: Stepper, reached: Stepper {
    start.is_start_of(amounts, law, boundary, options)
      and start.leads_to(reached)
      and @shows(reached)
  }
}

spec fn Snapshot.shows(self, stepper: Stepper) -> Bool {
  identical(@time, stepper.time)
    and @amounts == stepper.amounts()
    and @ledger == stepper.ledger()
    and @steps == stepper.steps
}

// Whether this is a run that has yet to take a step, with just what the caller passed.
pub spec fn Stepper.is_start_of(
  self,
  amounts: [Int],
  law: Law,
  boundary: Boundary,
  options: Options,
) -> Bool {
  @amounts() == amounts
    and @starting_total() == amounts.sum()
    and @ledger() == Ledger {}
    and @regimes.size == 1
    and identical(@regimes[0], Regime { law, options })
    and @row.has_no_fractions()
    and @time == 0.0
    and @steps == 0
    and @has_settings(law, boundary, options)
}

spec fn Stepper.has_settings(self, law: Law, boundary: Boundary, options: Options) -> Bool {
  identical(@law, law) and identical(@boundary, boundary) and identical(@options, options)
}

// Whether `later` is reached by such steps alone, so that no time passes without one.
pub spec fn Stepper.leads_to(self, later: Stepper) -> Bool {
  decreases later.steps - @steps

  if later.steps <= @steps { return identical(later, self) }
  any before: Stepper, step: Step {
    before.steps == later.steps - 1 and @leads_to(before) and before.steps_to(later, step)
  }
}

proof fn leads_on(start: Stepper, before: Stepper, after: Stepper, step: Step) {
  require start.leads_to(before), before.steps_to(after, step)
  claim start.leads_to(after)

  // These only keep the search short.
  prove start.steps <= before.steps and before.steps == after.steps - 1
  prove any last: Stepper, taken: Step {
    last.steps == after.steps - 1 and start.leads_to(last) and last.steps_to(after, taken)
  }
}

// Whether `step` is stable, starts at this run's time, and makes it into `after`.
pub spec fn Stepper.steps_to(self, after: Stepper, step: Step) -> Bool {
  step.from == @time
    and step.from < step.to
    and step.to == after.time
    and after.steps == @steps + 1
    and after.has_settings(@law, @boundary, @options)
    and identical(after.regimes, @regimes)
    and identical(after.joins, @joins)
    and plan.is_stable(step, @row, @regimes, @joins, @boundary)
    and @flows_into(after, step)
}

// Whether `after` has all that the laws, joins and ends move in `step`, down to the last fraction,
// but for what an emptied cell couldn't give. Its ledger and counts have what crossed each end and
// join in each direction.
pub spec fn Stepper.flows_into(self, after: Stepper, step: Step) -> Bool {
  any wanted: List<cells.Flow> {
    plan.calls_for(wanted, @row, @regimes, @joins, @boundary, step.to - step.from)
      and after.row.follows(@row, wanted)
  }
}
