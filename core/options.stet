import ./limiter { Limiter }
import ./problem { Problem }

pub data Options {
  // A cell's density is its amount divided by this.
  cell_width: F64 = 1.0,

  // The part of a cell that the fastest wave may cross in one step, above 0 and at most 1.
  courant: F64 = 0.9,

  // By default it goes by how often the flux changes its curve over the densities that are present:
  // monotonized central if it never does, minmod if it does once, and otherwise first order.
  limiter: Limiter? = none,

  // A step ends at each multiple of this time, and sooner too if the waves call for that.
  tick: F64? = none,
}

// `courant` is at most 1, so that no wave crosses more than one cell in a step, but for the
// rounding that courant.stet allows a tick at the limit.
pub spec fn Options.is_valid(self) -> Bool {
  0.0 < @cell_width < F64.infinity()
    and 0.0 < @courant <= 1.0
    and (if @tick is some(length) { 0.0 < length < F64.infinity() })
}

pub fn Options.check(self) fails Problem {
  if not (@cell_width.is_finite() and @cell_width > 0.0) { fail :bad_setting(:cell_width) }
  if not (0.0 < @courant <= 1.0) { fail :bad_setting(:courant) }
  if @tick is some(length) and not (length.is_finite() and length > 0.0) {
    fail :bad_setting(:tick)
  }
}
