// Plans a step for the whole row. To each stretch, a join is an end that's fed at the join's rate,
// so the waves that it starts are allowed for just as a fed or closed end's are.

import ./boundary { Boundary, End }
import ./cells { Cells, Flow }
import ./join { Join }
import ./law { checked_flux }
import ./problem { Problem }
import ./stability { Step }
import ./stretch { Regime }
import ./survey { State }
import ./waves { Waves }

// Whether a step is stable in every stretch, by that stretch's own law and width.
pub spec fn is_stable(
  step: Step,
  row: Cells,
  regimes: [Regime],
  joins: [Join],
  boundary: Boundary,
) -> Bool {
  // `returns _` makes this false, and not undefined, if a caller's law panics.
  join_rates(row, regimes, joins) returns _
    and join_rates(row, regimes, joins) returns rates
    and stability.allows_for_fastest(step, regimes)
    and every at, regime in regimes {
      stability.is_stable(
        step,
        row,
        row.span(at),
        regime,
        boundary_of(at, regimes.size, boundary, rates),
      )
    }
}

// Whether `wanted` are the flows that the laws, joins and ends call for in a step of this length.
pub spec fn calls_for(
  wanted: [Flow],
  row: Cells,
  regimes: [Regime],
  joins: [Join],
  boundary: Boundary,
  duration: F64,
) -> Bool {
  join_rates(row, regimes, joins) returns _
    and join_rates(row, regimes, joins) returns rates
    and current_waves(row, regimes, boundary, rates) returns _
    and current_waves(row, regimes, boundary, rates) returns current
    and wanted_flows(current, row.is_ring, duration) returns flows
    and flows == wanted
    and waves.obey_ends(wanted, boundary, duration)
}

// The longest stable step that doesn't pass `target`, and what crosses each face in it.
pub fn next_step(
  row: Cells,
  regimes: [Regime],
  joins: [Join],
  boundary: Boundary,
  from: F64,
  target: F64,
) -> (Step, List<Flow>) fails Problem {
  rates = join_rates(row, regimes, joins)
  current = current_waves(row, regimes, boundary, rates)
  var until = target
  loop {
    step = stability.longest_step(current, regimes, from, until)
    var flows = wanted_flows(current, row.is_ring, step.to - from)
    row.prevent_overdrafts(edit flows)
    passed = passed_rates(row, rates, flows, step.to - from)
    if passed == rates { return (step, flows) }

    // A join passes less than its rate if the giving cell runs dry, as it can beside a pump. That
    // starts other waves than were forecast, so the step has to suit those too.
    starved = current_waves(row, regimes, boundary, passed)
    checked = stability.longest_step(starved, regimes, from, step.to)
    if checked.to == step.to {
      return (if checked.fastest_wave > step.fastest_wave { checked } else { step }, flows)
    }

    until = checked.to
  }
}

// The rate at which `flows` cross each join. That's exactly its own rate, unless its flow was cut.
fn passed_rates(row: Cells, rates: [F64], flows: [Flow], duration: F64) -> List<F64> {
  List.filled_by(rates.size, join => {
    flow = flows[row.edges[join + 1]]
    if cells.to_flow(rates[join] * duration) == flow { return rates[join] }
    F64(flow) / F64(cells.grains_per_unit) / duration
  })
}

fn join_rates(row: Cells, regimes: [Regime], joins: [Join]) -> List<F64> fails Problem {
  var rates = List<F64>()
  for at, join in joins {
    next = if at + 1 < regimes.size { at + 1 } else { 0 }
    left = state_of(row, row.edges[at + 1] - 1, regimes[at])
    right = state_of(row, row.edges[next], regimes[next])
    rates.push(join.rate(left, right))
  }

  rates
}

fn state_of(row: Cells, cell: Int, regime: Regime) -> State fails Problem {
  density = waves.density_of(row, cell, regime.options.cell_width)
  State { density, flux: checked_flux(regime.law, density) }
}

// What one of `count` stretches has at its edges, given the row's boundary and its joins' rates.
fn boundary_of(stretch: Int, count: Int, boundary: Boundary, rates: [F64]) -> Boundary {
  if count == 1 { return boundary }
  (first, last) = match boundary {
    :ring => (End.feed(rates[count - 1]), End.feed(-rates[count - 1]))
    :ends(left, right) => (left, right)
  }

  :ends(
    if stretch == 0 { first } else { :feed(rates[stretch - 1]) },
    if stretch == count - 1 { last } else { :feed(-rates[stretch]) },
  )
}

fn current_waves(row: Cells, regimes: [Regime], boundary: Boundary, rates: [F64]) -> List<Waves>
    fails Problem {
  var current = List<Waves>()
  for at, regime in regimes {
    edges = boundary_of(at, regimes.size, boundary, rates)
    current.push(Waves(row, row.span(at), regime.law, edges, regime.options))
  }

  current
}

// The stretches' flows, end to end.
fn wanted_flows(current: [Waves], is_ring: Bool, duration: F64) -> List<Flow> fails Problem {
  var flows = current[0].flows(duration)
  for at in 1..current.size {
    next = current[at].flows(duration)
    flows[flows.size - 1] = agreed(flows[flows.size - 1], next[0])
    flows.extend(next[1..])
  }

  if is_ring {
    flows[0] = agreed(flows[flows.size - 1], flows[0])
    flows[flows.size - 1] = flows[0]
  }

  flows
}

// A join's flow, given what the stretches on its left and right make of it. They differ only if the
// giving one has scaled it down to share with a pump, so that's the one that counts.
fn agreed(left: Flow, right: Flow) -> Flow {
  if left > 0 { left } else { right }
}
