// How much of a slope to trust, from the most smearing to the most steepening.
pub type Limiter = first_order | minmod | van_leer | monotonized_central | superbee

// Limits the slope at a face by the one upwind of it. The result is 0 at a peak or a dip, and is
// never more than twice either slope, which is what keeps wiggles from growing beside a front.
pub fn Limiter.limit(self, upwind: F64, here: F64) -> F64 {
  if not ((upwind > 0.0 and here > 0.0) or (upwind < 0.0 and here < 0.0)) { return 0.0 }
  gentler = min(upwind.abs(), here.abs())
  steeper = max(upwind.abs(), here.abs())
  size = match self {
    :first_order => 0.0
    :minmod => gentler
    :van_leer => 2.0 * gentler * (steeper / (gentler + steeper))
    :monotonized_central => min(2.0 * gentler, 0.5 * (gentler + steeper))
    :superbee => min(2.0 * gentler, steeper)
  }

  size.copysign(here)
}
