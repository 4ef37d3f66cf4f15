// The terms of the claims about a planned step, and their lemmas.

part of plan

// Whether the regimes, the number of joins and the boundary are right for this row.
pub spec fn fit(row: Cells, regimes: [Regime], join_count: Int, boundary: Boundary) -> Bool {
  regimes.size == row.edges.size - 1 and row.takes(boundary is :ring, join_count)
}

// Whether a step is stable in every stretch, by that stretch's own law and width.
pub spec fn is_stable(
  step: Step,
  row: Cells,
  regimes: [Regime],
  joins: [Join],
  boundary: Boundary,
) -> Bool {
  require fit(row, regimes, joins.size, boundary)

  // `returns _` makes this false, and not undefined, if a caller's law panics.
  join_rates(row, regimes, joins) returns _
    and join_rates(row, regimes, joins) returns rates
    and is_stable_at(rates, step, row, regimes, boundary)
}

spec fn is_stable_at(
  rates: [F64],
  step: Step,
  row: Cells,
  regimes: [Regime],
  boundary: Boundary,
) -> Bool {
  opaque

  fit(row, regimes, rates.size, boundary)
    and stability.reported_wave_is_within_limit(step, regimes)
    and every at, regime in regimes {
      stability.is_stable(step, row, row.span(at), regime, boundary_of(at, row, boundary, rates))
    }
}

// Whether `wanted` are the flows that the laws, joins and ends call for in a step of this length.
pub spec fn calls_for(
  wanted: [Flow],
  row: Cells,
  regimes: [Regime],
  joins: [Join],
  boundary: Boundary,
  duration: F64,
) -> Bool {
  require fit(row, regimes, joins.size, boundary)

  join_rates(row, regimes, joins) returns _
    and join_rates(row, regimes, joins) returns rates
    and current_waves(row, regimes, boundary, rates) returns _
    and current_waves(row, regimes, boundary, rates) returns current
    and flows_of(current, duration) returns _
    and flows_of(current, duration) returns parts
    and seams.is_spliced(wanted, row, parts)
    and waves.obey_ends(wanted, boundary, duration)
    and obey_joins(wanted, rates, row, regimes, joins, duration)
}

// Whether each join's flow is at most a rate that it may pass.
spec fn obey_joins(
  wanted: [Flow],
  rates: [F64],
  row: Cells,
  regimes: [Regime],
  joins: [Join],
  duration: F64,
) -> Bool {
  regimes.size == row.edges.size - 1
    and rates.size == joins.size == row.counts.size
    and wanted.size == row.amounts.size + 1
    and joins_may_pass(rates, row, regimes, joins)
    and every join, rate in rates {
      seams.is_at_most(wanted[row.edges[join + 1]], rate * duration)
    }
}

// Whether each join may pass its rate, given the two cells beside it, each under its own law.
spec fn joins_may_pass(rates: [F64], row: Cells, regimes: [Regime], joins: [Join]) -> Bool {
  require regimes.size == row.edges.size - 1, joins.size == row.counts.size

  rates.size <= joins.size and every at, rate in rates {
    face = row.edges[at + 1]
    (right_cell, right_stretch) = if face == row.amounts.size { (0, 0) } else { (face, at + 1) }
    rate.is_nan() or any left: State, right: State {
      is_state_of(left, row, face - 1, regimes[at])
        and is_state_of(right, row, right_cell, regimes[right_stretch])
        and joins[at].may_pass(rate, left, right)
    }
  }
}

spec fn is_state_of(state: State, row: Cells, cell: Int, regime: Regime) -> Bool {
  0 <= cell < row.amounts.size
    and identical(state.density, row.density(cell, regime.options.cell_width))
    and law.is_flux_at(state.flux, regime.law, state.density)
}

pub spec fn stop_at_closed_joins(flows: [Flow], row: Cells, joins: [Join]) -> Bool {
  flows.size == row.amounts.size + 1 and joins.size == row.counts.size and every at, join in joins {
    if join.cap == 0.0 { flows[row.edges[at + 1]] == 0 }
  }
}

// Whether these are the waves of each stretch, with its own cells and edges.
spec fn are_waves_of(
  current: [Waves],
  row: Cells,
  regimes: [Regime],
  boundary: Boundary,
  rates: [F64],
) -> Bool {
  require fit(row, regimes, rates.size, boundary)

  current.size <= regimes.size and every at in 0..current.size {
    edges = boundary_of(at, row, boundary, rates)
    current[at].have_shape(row.span(at).size, edges)
      and current[at].are_of(row, row.span(at), regimes[at].law, edges, regimes[at].options)
  }
}

proof fn parts_obey_edges(
  parts: [List<Flow>],
  current: [Waves],
  row: Cells,
  regimes: [Regime],
  boundary: Boundary,
  rates: [F64],
  duration: F64,
) {
  require fit(row, regimes, rates.size, boundary), parts.size == current.size == regimes.size
  require are_waves_of(current, row, regimes, boundary, rates)
  require every at in 0..current.size { current[at].make(parts[at], duration) }
  claim seams.obey_edges(parts, row, boundary, rates, duration)

  // This names the boundary that each stretch's flows obey.
  prove every at in 0..current.size {
    parts[at].size == row.span(at).size + 1
      and current[at].have_shape(parts[at].size - 1, boundary_of(at, row, boundary, rates))
  }
}

proof fn closed_joins_pass_nothing(
  flows: [Flow],
  rates: [F64],
  row: Cells,
  regimes: [Regime],
  joins: [Join],
  duration: F64,
) {
  require obey_joins(flows, rates, row, regimes, joins, duration)
  claim stop_at_closed_joins(flows, row, joins)

  prove every at, join in joins {
    if join.cap == 0.0 { flows[row.edges[at + 1]] == 0 }
  } by {
    prove (rates[at] * duration).is_nan() or rates[at] * duration == 0.0
  }
}

proof fn waves_show_stability(
  step: Step,
  row: Cells,
  regimes: [Regime],
  boundary: Boundary,
  rates: [F64],
  current: [Waves],
) {
  require fit(row, regimes, rates.size, boundary)
  require are_waves_of(current, row, regimes, boundary, rates),
    stability.is_stable_in_each_stretch(step, current, regimes)
  claim is_stable_at(rates, step, row, regimes, boundary)

  prove every at, regime in regimes {
    stability.is_stable(step, row, row.span(at), regime, boundary_of(at, row, boundary, rates))
  } by {
    stability.waves_show_stability(
      step,
      row,
      row.span(at),
      regime,
      boundary_of(at, row, boundary, rates),
      current[at],
    )
  }
}
