// Flows are measured in grains, which are fractions of a unit.

pub const grains_per_unit = 1 << 52

// The grains that cross a face in one step.
pub type Flow = i128 where -(1 << 116) <= it <= 1 << 116

// This stands for a flow that's too large to count. It's just over what a row can hold or a ledger
// can count, so that the real flow is only ever scaled down to it.
pub const unlimited_flow: Flow = (1 << 115) + 1

// Returns none if the units are NaN or don't fit in an Int.
pub fn to_flow(units: F64) -> Flow? {
  claim if units == 0.0 { result == 0 }
  claim if units.is_nan() { result is none }

  whole = try units.to_int()
  grains = Int((units - F64(whole)) * F64(grains_per_unit))
  i128(whole) * grains_per_unit + grains
}
