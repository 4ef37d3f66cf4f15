// What happens at the edges of the row of cells.

import ./problem { Problem }

pub type End =
  | open  // Beyond the end, the density is the same as in the last cell, so waves just leave.
  | reservoir(F64)  // Beyond the end, the density is held at this value.
  | closed  // Nothing crosses.
  | feed(F64)  // This many units come in per unit of time. A negative rate draws out what it can.

pub type Boundary =
  | ring            // The last cell is next to the first.
  | ends(End, End)  // The left end, and the right one.

pub spec fn Boundary.is_valid(self) -> Bool {
  if self is :ends(left, right) { left.is_valid() and right.is_valid() } else { true }
}

spec fn End.is_valid(self) -> Bool {
  match self {
    :open | :closed => true
    :reservoir(density) => 0.0 <= density < F64.infinity()
    :feed(rate) => rate.is_finite()
  }
}

pub fn Boundary.check(self) fails Problem {
  claim succeeds == @is_valid()

  if self is :ends(left, right) {
    left.check()
    right.check()
  }
}

fn End.check(self) fails Problem {
  if self is :reservoir(density) and not (density.is_finite() and density >= 0.0) {
    fail :bad_setting(:reservoir)
  }

  if self is :feed(rate) and not rate.is_finite() { fail :bad_setting(:feed) }
}

// The densities just outside the row, given those of its first and last cells.
pub fn Boundary.outside(self, first: F64, last: F64) -> (F64, F64) {
  match self {
    :ring => (last, first)
    :ends(left, right) => (left.outside(first), right.outside(last))
  }
}

fn End.outside(self, inside: F64) -> F64 {
  match self {
    :open | :closed | :feed(_) => inside
    :reservoir(density) => density
  }
}

// The rate at which units come in, if the end sets it and the law doesn't.
pub fn End.forced_inflow(self) -> F64? {
  match self {
    :open | :reservoir(_) => none
    :closed => 0.0
    :feed(rate) => rate
  }
}
