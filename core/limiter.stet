import ./curve { Inflections }

// How much of a slope to trust, from the most smearing to the most steepening.
pub type Limiter = first_order | minmod | van_leer | monotonized_central | superbee

// The sharpest limiter that's safe by default. Where the flux inflects, a shock can have a fan
// attached, and any limiter sharper than minmod may steepen that into a shock of the wrong height,
// however fine the cells are (Kurganov, Petrova and Popov, 2007). If it inflects again, even minmod
// can hold two shocks together as one. First order nears the exact solution under any flux.
pub fn default_for(inflections: Inflections) -> Limiter {
  match inflections {
    :zero => :monotonized_central
    :one => :minmod
    :several => :first_order
  }
}

// The package has no use for this. It stays because a caller's program can name it.
pub fn Limiter.suited_to(flux_inflects: Bool, inflects_again: Bool) -> Limiter {
  default_for(if inflects_again { :several } else if flux_inflects { :one } else { :zero })
}

// Limits the slope at a face by the one upwind of it. The result is 0 at a peak or a dip, and is
// never more than twice either slope, which is what keeps wiggles from growing beside a front.
pub fn Limiter.limit(self, upwind: F64, here: F64) -> F64 {
  if not ((upwind > 0.0 and here > 0.0) or (upwind < 0.0 and here < 0.0)) { return 0.0 }
  gentler = min(upwind.abs(), here.abs())
  steeper = max(upwind.abs(), here.abs())
  size = match self {
    :first_order => 0.0
    :minmod => gentler
    :van_leer => 2.0 * gentler * (steeper / (gentler + steeper))
    :monotonized_central => min(2.0 * gentler, 0.5 * (gentler + steeper))
    :superbee => min(2.0 * gentler, steeper)
  }

  size.copysign(here)
}
