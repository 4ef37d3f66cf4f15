// Plans a step for the whole row: how long it is, and what crosses each face in it.

part plan_terms

import ./boundary { Boundary }
import ./cells { Cells }
import ./grains { Flow }
import ./join { Join }
import ./law { checked_flux }
import ./problem { Problem }
import ./seams { boundary_of }
import ./stability { Step }
import ./stretch { Regime }
import ./survey { State }
import ./waves { Waves }

// The longest stable step that doesn't pass `target`, and what crosses each face in it.
pub fn next_step(
  row: Cells,
  regimes: [Regime],
  joins: [Join],
  boundary: Boundary,
  from: F64,
  target: F64,
) -> (Step, List<Flow>) fails Problem {
  proved require fit(row, regimes, joins.size, boundary), from >= 0.0
  proved require every regime in regimes { regime.options.is_valid() }
  claim if succeeds { result.0.from == from and from < result.0.to <= target }
  claim if succeeds { is_stable(result.0, row, regimes, joins, boundary) }
  claim if succeeds {
    any wanted: List<Flow> {
      calls_for(wanted, row, regimes, joins, boundary, result.0.to - from)
        and row.grants(result.1, wanted)
    }
  }

  claim if succeeds and row.is_ring { result.1[0] == result.1[row.amounts.size] }
  claim if succeeds { stop_at_closed_joins(result.1, row, joins) }

  rates = join_rates(row, regimes, joins)
  current = current_waves(row, regimes, boundary, rates)
  var until = target
  loop {
    invariant identical(until, target) or until <= target

    var step = stability.longest_step(current, regimes, from, until)
    duration = step.to - from
    parts = flows_of(current, duration)
    spec unspliced = parts

    // This keeps the search short, whichever laws a caller's program has.
    proof parts_obey_edges(parts, current, row, regimes, boundary, rates, duration)
    var flows = seams.splice(row, parts)
    prove calls_for(flows, row, regimes, joins, boundary, duration) by {
      seams.splice_obeys(flows, unspliced, row, boundary, rates, duration)
    }

    proof closed_joins_pass_nothing(flows, rates, row, regimes, joins, duration)
    row.prevent_overdrafts(edit flows)

    // A join passes less than its rate if the giving cell runs dry, as it can beside a pump. That
    // starts other waves than were forecast, so the step has to be stable for those too.
    passed = passed_rates(row, rates, flows, duration)
    if passed != rates {
      starved = current_waves(row, regimes, boundary, passed)
      checked = stability.longest_step(starved, regimes, from, step.to)
      until = checked.to
      if until < step.to { continue }
      if checked.fastest_wave > step.fastest_wave {
        proof stability.may_report_faster_wave(step, checked, current, regimes)
        step = checked
      }
    }

    proof waves_show_stability(step, row, regimes, boundary, rates, current)
    return (step, flows)
  }
}

// The rate at which `flows` cross each join. That's exactly its own rate, unless its flow was cut.
fn passed_rates(row: Cells, rates: [F64], flows: [Flow], duration: F64) -> List<F64> {
  claim result.size == rates.size

  List.filled_by(rates.size, join => {
    flow = flows[row.edges[join + 1]]
    if grains.to_flow(rates[join] * duration) == flow { return rates[join] }
    F64(flow) / F64(grains.grains_per_unit) / duration
  })
}

fn join_rates(row: Cells, regimes: [Regime], joins: [Join]) -> List<F64> fails Problem {
  proved require regimes.size == row.edges.size - 1, joins.size == row.counts.size
  claim if succeeds {
    result.size == joins.size and joins_may_pass(result, row, regimes, joins)
  }

  var rates = List<F64>()
  for at, join in joins {
    invariant rates.size == at and joins_may_pass(rates, row, regimes, joins)

    next = seams.stretch_after(at, row)
    left = state_of(row, row.edges[at + 1] - 1, regimes[at])
    right = state_of(row, row.edges[next], regimes[next])
    rates.push(join.rate(left, right))
  }

  rates
}

fn state_of(row: Cells, cell: Int, regime: Regime) -> State fails Problem {
  claim if succeeds { is_state_of(result, row, cell, regime) }

  density = waves.density_of(row, cell, regime.options.cell_width)
  State { density, flux: checked_flux(regime.law, density) }
}

fn current_waves(row: Cells, regimes: [Regime], boundary: Boundary, rates: [F64]) -> List<Waves>
    fails Problem {
  proved require fit(row, regimes, rates.size, boundary)
  claim if succeeds {
    result.size == regimes.size and are_waves_of(result, row, regimes, boundary, rates)
  }

  var current = List<Waves>()
  for at, regime in regimes {
    invariant current.size == at and are_waves_of(current, row, regimes, boundary, rates)

    edges = boundary_of(at, row, boundary, rates)
    current.push(Waves(row, row.span(at), regime.law, edges, regime.options))
  }

  current
}

fn flows_of(current: [Waves], duration: F64) -> List<List<Flow>> fails Problem {
  claim if succeeds {
    result.size == current.size
      and every at in 0..current.size { current[at].make(result[at], duration) }
  }

  var parts = List<List<Flow>>()
  for stretch in current { parts.push(stretch.flows(duration)) }
  parts
}
