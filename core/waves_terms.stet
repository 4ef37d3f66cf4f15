// The terms of the claims about a stretch's waves and the flows that they make.

part of waves

// Whether `holds` is true of the density of every cell and every reservoir.
spec fn all_present(
  row: Cells,
  span: Span,
  boundary: Boundary,
  cell_width: F64,
  holds: fn(F64) -> Bool,
) -> Bool {
  require row.has(span)

  (if boundary is :ends(:reservoir(density), _) { holds(density) })
    and (if boundary is :ends(_, :reservoir(density)) { holds(density) })
    and every cell in 0..span.size { holds(row.density(span.first + cell, cell_width)) }
}

// Whether no cell's wave is faster than `speed`, and no reservoir's.
pub spec fn is_speed_limit(
  speed: F64,
  row: Cells,
  span: Span,
  law: Law,
  boundary: Boundary,
  cell_width: F64,
) -> Bool {
  require row.has(span)

  all_present(row, span, boundary, cell_width, density => is_limit_at(speed, law, density))
}

// Whether the range leaves out no density that's present, and each cell beside a closed or fed end
// is known to be forced.
pub spec fn Waves.covers(
  self,
  row: Cells,
  span: Span,
  boundary: Boundary,
  cell_width: F64,
) -> Bool {
  require row.has(span)

  identical(@cell_width, cell_width)
    and all_present(
      row,
      span,
      boundary,
      cell_width,
      density => not (density < @low or density > @high),
    )
    and (if boundary is :ends(:closed | :feed(_), _) { @watches(row, span, 0) })
    and (if boundary is :ends(_, :closed | :feed(_)) { @watches(row, span, span.size - 1) })
}

spec fn Waves.watches(self, row: Cells, span: Span, index: Int) -> Bool {
  require row.has(span), 0 <= index < span.size

  any cell in @forced_cells {
    cell.index == index and identical(cell.density, row.density(span.first + index, @cell_width))
  }
}

// Whether a face passes `flux`, with no wave of its own to correct that.
spec fn Waves.forces(self, face: Int, flux: F64) -> Bool {
  @faces.get(face + 1) is some(here) and identical(here, Face { flux })
}

// Whether each closed or fed end sets the flux at its face.
spec fn Waves.has_ends(self, boundary: Boundary) -> Bool {
  :ends(left, right) = boundary else return true
  (if left.forced_inflow() is some(rate) { @forces(0, rate) })
    and (if right.forced_inflow() is some(rate) { @forces(@faces.size - 3, -rate) })
}

pub spec fn Waves.have_shape(self, cell_count: Int, boundary: Boundary) -> Bool {
  @faces.size == cell_count + 3 and @is_ring == (boundary is :ring) and @has_ends(boundary)
}

// Whether these are the waves of just these cells.
pub spec fn Waves.are_of(
  self,
  row: Cells,
  span: Span,
  law: Law,
  boundary: Boundary,
  options: Options,
) -> Bool {
  opaque

  require row.has(span)

  Waves(row, span, law, boundary, options) returns _
    and Waves(row, span, law, boundary, options) returns made
    and identical(made, self)
}

// Whether `flows` have the size and the ends that these waves call for.
pub spec fn Waves.make(self, flows: [Flow], duration: F64) -> Bool {
  flows.size == @faces.size - 2 and every boundary: Boundary {
    if flows.size > 1 and @have_shape(flows.size - 1, boundary) {
      obey_ends(flows, boundary, duration)
    }
  }
}

// Whether `flows` take nothing across a closed end, and just its rate across a fed one.
pub spec fn obey_ends(flows: [Flow], boundary: Boundary, duration: F64) -> Bool {
  :ends(left, right) = boundary else return true
  last = flows.size - 1
  last > 0
    and (if left is :closed { flows[0] == 0 })
    and (if right is :closed { flows[last] == 0 })
    and (if left is :feed(rate) {
      any asked: Flow {
        is_flow_of(asked, rate * duration, leaves: rate * duration < 0.0)
          and stands_for(-flows[0], -asked, other_side: flows[1])
      }
    })
    and (if right is :feed(rate) {
      any asked: Flow {
        is_flow_of(asked, -rate * duration, leaves: -rate * duration > 0.0)
          and stands_for(flows[last], asked, other_side: -flows[last - 1])
      }
    })
}

// Whether `flow` is these units. If they leave the row and are too many to count, it need only be
// too many as well, in the same direction.
spec fn is_flow_of(flow: Flow, units: F64, leaves: Bool) -> Bool {
  if grains.to_flow(units) is some(exact) { return flow == exact }
  leaves and is_past_counting(if units < 0.0 { -flow } else { flow })
}

// Whether a flow out of a cell is what was asked for. It may be scaled down, but only if the cell's
// other side asks for more than can be counted, and so is sure to drain it.
spec fn stands_for(flow: Int, asked: Int, other_side: Int) -> Bool {
  flow == asked or (0 <= flow < asked and is_past_counting(other_side))
}

spec fn is_past_counting(flow: Int) -> Bool {
  flow > (Int.max_value() + 1) * grains.grains_per_unit
}
