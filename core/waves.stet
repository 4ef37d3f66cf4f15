// The waves at each face at one moment, and the flows that they make in a step.

import ./boundary { Boundary }
import ./cells { Cells, Flow }
import ./law { Law, checked_flux, checked_speed }
import ./problem { Problem }
import ./survey { State, Survey }

pub type Waves { fluxes: List<F64>, is_ring: Bool, pub readonly fastest: F64 }

pub fn density_of(row: Cells, cell: Int, cell_width: F64) -> F64 {
  row.fractional_amount(cell) / cell_width
}

pub fn Waves.new(row: Cells, cell_width: F64, law: Law, boundary: Boundary) -> Waves fails Problem {
  size = row.amounts.size
  (before, after) =
    boundary.outside(density_of(row, 0, cell_width), density_of(row, size - 1, cell_width))

  var densities = List.filled(size + 2, before)
  for cell in 0..size { densities[cell + 1] = density_of(row, cell, cell_width) }
  densities[size + 1] = after

  var low = before, high = before, fastest = 0.0
  for density in densities {
    low = min(low, density)
    high = max(high, density)
    fastest = max(fastest, checked_speed(law, density))
  }

  fastest = max(fastest, survey.fastest_between(law, low, high))
  surveyed = Survey(law, low, high)
  var fluxes = List<F64>()
  var left = State { density: before, flux: checked_flux(law, before) }
  for density in densities[1..] {
    right = State { density, flux: checked_flux(law, density) }
    fluxes.push(surveyed.flux_across(left, right))
    left = right
  }

  Waves { fluxes, is_ring: row.is_ring, fastest }
}

// What crosses each face in a step of this duration.
pub fn Waves.flows(self, duration: F64) -> List<Flow> fails Problem {
  var flows = @fluxes.map(flux => cells.to_flow(flux * duration) else fail Problem.too_many_units)
  if @is_ring { flows[flows.size - 1] = flows[0] }
  flows
}
