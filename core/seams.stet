// Lets each stretch be worked out as a row of its own, and puts their flows back together. To a
// stretch, a join is an end that's fed at the join's rate, so the waves that it starts are allowed
// for just as a fed or closed end's are.

import ./boundary { Boundary, End }
import ./cells { Cells }
import ./grains { Flow }
import ./waves { obey_ends }

// The stretch on a join's right.
pub fn stretch_after(join: Int, row: Cells) -> Int {
  if join < row.edges.size - 2 { join + 1 } else { 0 }
}

// What a stretch has at its edges, given the row's boundary and its joins' rates.
pub fn boundary_of(stretch: Int, row: Cells, boundary: Boundary, rates: [F64]) -> Boundary {
  proved require row.takes(boundary is :ring, rates.size), 0 <= stretch < row.edges.size - 1

  // The claim of stability goes by this function, so it mustn't lose an end or overlook a join.
  claim if row.edges.size == 2 {
    identical(result, boundary)
  } else {
    result is :ends(left_edge, right_edge)
      and (if stretch == 0 and boundary is :ends(end, _) {
        identical(left_edge, end)
      } else {
        left_edge is :feed(_)
      })
      and (if stretch == rates.size and boundary is :ends(_, end) {
        identical(right_edge, end)
      } else {
        right_edge is :feed(_)
      })
  }

  last = row.edges.size - 2
  if last == 0 { return boundary }
  (left, right) = match boundary {
    :ring => (End.feed(rates[last]), End.feed(-rates[last]))
    :ends(left_end, right_end) => (left_end, right_end)
  }

  :ends(
    if stretch == 0 { left } else { :feed(rates[stretch - 1]) },
    if stretch == last { right } else { :feed(-rates[stretch]) },
  )
}

// Whether there's a part for each stretch, with a flow for each of its faces.
pub spec fn are_parts_of(row: Cells, parts: [List<Flow>]) -> Bool {
  parts.size == row.edges.size - 1
    and every at in 0..parts.size { parts[at].size == row.edges[at + 1] - row.edges[at] + 1 }
}

// Whether `flows` are these parts end to end, with one flow where two of them meet.
pub spec fn is_spliced(flows: [Flow], row: Cells, parts: [List<Flow>]) -> Bool {
  are_parts_of(row, parts)
    and flows.size == row.amounts.size + 1
    and (row.is_ring
      or (flows[0] == parts[0][0] and last_of(flows) == last_of(parts[parts.size - 1])))
    and (if row.is_ring {
      flows[0] == last_of(flows) == agreed(last_of(parts[parts.size - 1]), parts[0][0])
    })
    and has_insides(flows, row, parts, parts.size)
}

// Whether `flows` have the first `count` parts, but for the two outermost faces.
spec fn has_insides(flows: [Flow], row: Cells, parts: [List<Flow>], count: Int) -> Bool {
  require are_parts_of(row, parts), 0 < count <= parts.size, flows.size == row.edges[count] + 1

  (every at in 1..count {
    flows[row.edges[at]] == agreed(last_of(parts[at - 1]), parts[at][0])
  })
    and every at in 0..count {
      every face in 1..parts[at].size - 1 { flows[row.edges[at] + face] == parts[at][face] }
    }
}

spec fn last_of(flows: [Flow]) -> Flow {
  require flows.size > 0

  flows[flows.size - 1]
}

pub fn splice(row: Cells, take parts: List<List<Flow>>) -> List<Flow> {
  proved require are_parts_of(row, parts)
  claim is_spliced(result, row, old parts)

  var flows = replace(edit parts[0], [])
  for at in 1..parts.size {
    invariant flows[0] == (old parts)[0][0] and last_of(flows) == last_of((old parts)[at - 1])
    invariant has_insides(flows, row, old parts, at)

    flows[flows.size - 1] = agreed(flows[flows.size - 1], parts[at][0])
    flows.extend(parts[at][1..])
  }

  if row.is_ring {
    flows[0] = agreed(flows[flows.size - 1], flows[0])
    flows[flows.size - 1] = flows[0]
  }

  flows
}

// A join's flow, given what the stretches on its left and right make of it. They differ only if the
// giving one has scaled it down to share with a pump, so the smaller one counts, even if it's 0.
fn agreed(left: Flow, right: Flow) -> Flow {
  if left.abs() < right.abs() { left } else { right }
}

// Whether a flow goes the way of these units, and is no more than they are.
pub spec fn is_at_most(flow: Flow, units: F64) -> Bool {
  grains.to_flow(units) is some(most) and min(most, 0) <= flow <= max(most, 0)
}

pub spec fn obey_edges(
  parts: [List<Flow>],
  row: Cells,
  boundary: Boundary,
  rates: [F64],
  duration: F64,
) -> Bool {
  opaque

  require row.takes(boundary is :ring, rates.size)

  are_parts_of(row, parts) and every at in 0..parts.size {
    obey_ends(parts[at], boundary_of(at, row, boundary, rates), duration)
  }
}

// If each stretch's flows obey its own edges, the row's obey its ends and its joins.
pub proof fn splice_obeys(
  flows: [Flow],
  parts: [List<Flow>],
  row: Cells,
  boundary: Boundary,
  rates: [F64],
  duration: F64,
) {
  require row.takes(boundary is :ring, rates.size), is_spliced(flows, row, parts)
  require obey_edges(parts, row, boundary, rates, duration)
  claim obey_ends(flows, boundary, duration)
  claim every join, rate in rates { is_at_most(flows[row.edges[join + 1]], rate * duration) }

  prove every join in 0..rates.size {
    sides_agree(last_of(parts[join]), parts[stretch_after(join, row)][0], rates[join] * duration)
  } by {
    next = stretch_after(join, row)
    feeds_agree(
      parts[join],
      boundary_of(join, row, boundary, rates),
      parts[next],
      boundary_of(next, row, boundary, rates),
      rates[join],
      duration,
    )
  }

  if boundary is :ends(_, _) {
    first = parts[0]
    last = parts[parts.size - 1]
    prove obey_ends(first, boundary_of(0, row, boundary, rates), duration)
    prove obey_ends(last, boundary_of(parts.size - 1, row, boundary, rates), duration)
    prove if first[1] > 0 { flows[1] == first[1] }
    prove if last[last.size - 2] < 0 { flows[flows.size - 2] == last[last.size - 2] }
  }
}

spec fn sides_agree(left: Flow, right: Flow, units: F64) -> Bool {
  is_at_most(agreed(left, right), units) and not (left > 0 and right < 0)
}

proof fn feeds_agree(
  left: [Flow],
  left_edges: Boundary,
  right: [Flow],
  right_edges: Boundary,
  rate: F64,
  duration: F64,
) {
  require left_edges is :ends(_, :feed(drawn)) and identical(drawn, -rate)
  require right_edges is :ends(:feed(fed), _) and identical(fed, rate)
  require obey_ends(left, left_edges, duration), obey_ends(right, right_edges, duration)
  claim sides_agree(last_of(left), right[0], rate * duration)

  // Only the stretch that gives can know a join's share of a drained cell, so its flow must stand.
  claim agreed(last_of(left), right[0])
    == (if rate * duration > 0.0 { last_of(left) } else { right[0] })
}
