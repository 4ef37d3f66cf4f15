// Why a call was refused.

pub table Setting | rule: Str {
  cell_width      | "must be finite and above 0"
  courant         | "must be above 0 and at most 1"
  reservoir       | "must have a finite density of at least 0"
  feed            | "must have a finite rate"
  speed           | "must be finite"
  max_density     | "must be finite and above 0"
  exponent        | "must be finite and at least 1"
  tick            | "must be finite and above 0"
}

pub type Problem =
  | no_cells
  | negative_amount(Int)  // This is the cell's index.
  | bad_setting(Setting)
  | ring_has_no_ends
  | bad_time(F64)        // This time isn't finite, or has already passed.
  | bad_flux(F64)        // The flux at this density isn't finite.
  | bad_wave_speed(F64)  // The wave speed at this density isn't finite.
  // The total, the ledger, a join's count, a cell's worth of a reservoir or one step's flow
  // wouldn't fit in an Int.
  | too_many_units
  | step_too_short(F64)  // A stable step is too short to add to this time.

Problem is Shown {
  fn text(self) -> Text {
    match self {
      :no_cells => "there must be at least one cell"
      :negative_amount(cell) => "cell {cell} has a negative amount"
      :bad_setting(setting) => "{setting.name} {setting.rule}"
      :ring_has_no_ends => "a ring has no ends to set"
      :bad_time(time) => "time {time} isn't finite, or has already passed"
      :bad_flux(density) => "the flux at density {density} isn't finite"
      :bad_wave_speed(density) => "the wave speed at density {density} isn't finite"
      :too_many_units => "there are too many units to count"
      :step_too_short(time) => "at time {time}, a stable step is too short to move the clock"
    }
  }
}

// Why a cap was refused. These aren't cases of Problem, since that would break a caller's match
// that names all of those.
pub type CapProblem =
  | no_such_join(Int)
  | bad_cap(F64)  // This cap isn't finite, or is below 0.

CapProblem is Shown {
  fn text(self) -> Text {
    match self {
      :no_such_join(join) => "the row has no join {join}"
      :bad_cap(rate) => "a cap must be finite and at least 0, and not {rate}"
    }
  }
}
