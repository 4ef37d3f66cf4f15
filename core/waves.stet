// The waves at each face of one stretch at one moment, and the flows that they make in a step.
//
// This is Sweby's flux-limited scheme on Godunov's flux. The jump in flux at a face is split into a
// wave that goes right and one that goes left, and each adds a second-order correction whose slope
// is limited by the same wave at the face upwind. A face's neighbors are all that it looks at, and
// the law is never asked about a density outside the range that's present.

part waves_terms

import ./boundary { Boundary }
import ./cells { Cells, Span }
import ./grains { Flow }
import ./law { Law, checked_flux, checked_speed, is_limit_at }
import ./limiter { Limiter }
import ./options { Options }
import ./problem { Problem }
import ./survey { State, Survey }

// A jump in flux, and the cells that it crosses in one unit of time.
type Wave { jump: F64 = 0.0, pace: F64 = 0.0 }

// What the wave's slope adds to the flux in a step, before it's limited.
fn Wave.correction(self, duration: F64) -> F64 { 0.5 * @jump * max(1.0 - @pace * duration, 0.0) }

type Face { flux: F64 = 0.0, rightward: Wave = Wave {}, leftward: Wave = Wave {} }

fn Face.between(left: State, right: State, surveyed: Survey, cell_width: F64) -> Face {
  if left.density == right.density { return Face { flux: left.flux } }
  flux = surveyed.flux_across(left, right)
  units = (right.density - left.density).abs() * cell_width
  Face {
    flux,
    rightward: Wave { jump: right.flux - flux, pace: (right.flux - flux).abs() / units },
    leftward: Wave { jump: flux - left.flux, pace: (flux - left.flux).abs() / units },
  }
}

// A cell beside an end that sets its own flow.
type ForcedCell { index: Int, density: F64 }

pub type Waves {
  // There's an extra face beyond each end, so face i of the row is at i + 1.
  faces: List<Face>,
  forced_cells: List<ForcedCell>,
  is_ring: Bool,
  limiter: Limiter,
  cell_width: F64,

  // The range of the densities, and the fastest wave in it.
  pub readonly low: F64,
  pub readonly high: F64,
  pub readonly fastest: F64,

  // The greatest flux in that range, in either direction.
  pub readonly largest_flux: F64,
}

pub fn density_of(row: Cells, cell: Int, cell_width: F64) -> F64 {
  row.fractional_amount(cell) / cell_width
}

// The boundary is that of the cells in `span`, which are numbered from 0 here.
pub fn Waves.new(row: Cells, span: Span, law: Law, boundary: Boundary, options: Options) -> Waves
    fails Problem {
  proved require row.has(span)

  // Overflow can make the speed NaN, and then no step is taken.
  claim if succeeds and not result.fastest.is_nan() {
    is_speed_limit(result.fastest, row, span, law, boundary, options.cell_width)
      and survey.is_limit_between(result.fastest, law, result.low, result.high)
  }

  claim if succeeds { result.covers(row, span, boundary, options.cell_width) }

  claim if succeeds { result.have_shape(span.size, boundary) }

  cell_width = options.cell_width
  size = span.size
  densities = densities_with_ends(row, span, boundary, cell_width)
  (low, high) = range_of(densities)
  unit = 1.0 / cell_width
  surveyed = Survey(law, low, high, unit)
  var faces = List.filled(size + 3, Face {})
  var fastest_jump = 0.0
  var left = State { density: densities[0], flux: checked_flux(law, densities[0]) }
  for face in 1..size + 2 {
    right = State { density: densities[face], flux: checked_flux(law, densities[face]) }
    faces[face] = Face.between(left, right, surveyed, cell_width)
    fastest_jump = max(fastest_jump, jump_speed(left, right, cell_width, high))
    left = right
  }

  if boundary is :ring {
    faces[0] = faces[size]
    faces[size + 2] = faces[2]
  }

  var forced_cells = List<ForcedCell>()
  if boundary is :ends(left_end, right_end) {
    if left_end.forced_inflow() is some(rate) {
      faces[1] = Face { flux: rate }
      forced_cells.push(ForcedCell { index: 0, density: densities[1] })
    }

    if right_end.forced_inflow() is some(rate) {
      faces[size + 1] = Face { flux: -rate }
      forced_cells.push(ForcedCell { index: size - 1, density: densities[size] })
    }
  }

  fastest_inside = max(survey.fastest_between(law, low, high, unit), fastest_jump)
  fastest = max(fastest_at(law, densities), fastest_inside)
  Waves {
    faces,
    forced_cells,
    is_ring: boundary is :ring,
    limiter: options.limiter else limiter.default_for(surveyed.inflections),
    cell_width,
    low,
    high,
    fastest,
    largest_flux: surveyed.largest_flux(),
  }
}

// The cells' densities, with one more beyond each end.
fn densities_with_ends(row: Cells, span: Span, boundary: Boundary, cell_width: F64) -> List<F64> {
  proved require row.has(span)
  claim result.size == span.size + 2
  claim if boundary is :ends(:reservoir(density), _) { identical(result[0], density) }
  claim if boundary is :ends(_, :reservoir(density)) { identical(result[result.size - 1], density) }
  claim every cell in 0..span.size {
    identical(result[cell + 1], row.density(span.first + cell, cell_width))
  }

  Span { first, size } = span
  (before, after) = boundary.outside(
    density_of(row, first, cell_width),
    density_of(row, first + size - 1, cell_width),
  )

  var densities = List.filled(size + 2, before)
  for cell in 0..size {
    densities[cell + 1] = density_of(row, first + cell, cell_width)
  }

  densities[size + 1] = after
  densities
}

fn range_of(densities: [F64]) -> (F64, F64) {
  claim every density in densities { not (density < result.0 or density > result.1) }

  var low = densities[0], high = densities[0]
  for density in densities {
    low = min(low, density)
    high = max(high, density)
  }

  (low, high)
}

fn fastest_at(law: Law, densities: [F64]) -> F64 fails Problem {
  claim if succeeds {
    every density in densities { is_limit_at(result, law, density) }
  }

  var fastest = 0.0
  for at, density in densities {
    // The prover doesn't find this by itself for every law.
    invariant fastest >= 0.0 and every done in 0..at { is_limit_at(fastest, law, densities[done]) }

    fastest = max(fastest, checked_speed(law, density))
  }

  fastest
}

// How fast a jump moves, going by the flux alone. That's never above the true fastest wave, but it
// shortens the step if the law understates its speed or the survey misses a narrow peak. Rounding
// in the flux mustn't pass for speed, so a jump of under half a unit doesn't count, and the others
// are taken to be larger by a billionth of the highest density.
fn jump_speed(left: State, right: State, cell_width: F64, highest: F64) -> F64 {
  rise = (right.density - left.density).abs()
  if rise * cell_width < 0.5 { return 0.0 }
  (right.flux - left.flux).abs() / (rise + 1e-9 * highest)
}

// The mean flux across a face during a step.
fn Waves.flux(self, face: Int, duration: F64) -> F64 {
  claim if @forces(face, @faces[face + 1].flux) and not result.is_nan() {
    result == @faces[face + 1].flux
  }

  left = @faces[face]
  here = @faces[face + 1]
  right = @faces[face + 2]
  here.flux
    + @limiter.limit(left.rightward.correction(duration), here.rightward.correction(duration))
    - @limiter.limit(right.leftward.correction(duration), here.leftward.correction(duration))
}

// The lowest and highest densities that a step would reach. Only a forced cell can leave the
// present range, as when cars pile up against a closed end.
pub fn Waves.range_after(self, duration: F64) -> (F64, F64) {
  claim not (result.0 > @low or result.1 < @high)
  claim every cell in @forced_cells {
    if @density_after(cell, duration) returns density {
      not (density < result.0 or density > result.1)
    }
  }

  var low = @low, high = @high
  for cell in @forced_cells {
    density = @density_after(cell, duration)
    low = min(low, density)
    high = max(high, density)
  }

  (low, high)
}

fn Waves.density_after(self, cell: ForcedCell, duration: F64) -> F64 {
  gain = (@flux(cell.index, duration) - @flux(cell.index + 1, duration)) * duration
  max(cell.density + gain / @cell_width, 0.0)
}

// Whether units that cross this face would go out through an end.
fn Waves.leaves(self, face: Int, units: F64) -> Bool {
  not @is_ring and ((face == 0 and units < 0.0) or (face == @faces.size - 3 and units > 0.0))
}

// What crosses each face in a step.
pub fn Waves.flows(self, duration: F64) -> List<Flow> fails Problem {
  claim if succeeds {
    result.size == @faces.size - 2 and (if @is_ring { result[0] == result[result.size - 1] })
  }

  claim if succeeds and not @is_ring and @faces.size > 3 {
    every boundary: Boundary {
      if @has_ends(boundary) { obey_ends(result, boundary, duration) }
    }
  }

  var flows = List<Flow>.filled(@faces.size - 2, 0)
  for face in 0..flows.size {
    invariant every done in 0..face {
      if @forces(done, @faces[done + 1].flux) {
        units = @faces[done + 1].flux * duration
        is_flow_of(flows[done], units, @leaves(done, units))
      }
    }

    units = @flux(face, duration) * duration
    flows[face] = grains.to_flow(units) else {
      // What leaves the row is cut to what there is, so a pump may ask for any amount.
      if not @leaves(face, units) { fail :too_many_units }
      if units < 0.0 { -grains.unlimited_flow } else { grains.unlimited_flow }
    }
  }

  if @is_ring {
    flows[flows.size - 1] = flows[0]
  } else {
    cells.keep_proportion(edit flows, 0, face => @flux(face, duration))
    cells.keep_proportion(edit flows, flows.size - 2, face => @flux(face, duration))
  }

  flows
}
