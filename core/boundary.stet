// What happens at the edges of the row of cells.

import ./problem { Problem }

pub type End =
  | open  // Beyond the end, the density is the same as in the last cell, so waves just leave.
  | reservoir(F64)  // Beyond the end, the density is held at this value.

pub type Boundary =
  | ring            // The last cell is next to the first.
  | ends(End, End)  // The left end, and the right one.

pub fn Boundary.check(self) fails Problem {
  if self is :ends(left, right) {
    left.check()
    right.check()
  }
}

fn End.check(self) fails Problem {
  if self is :reservoir(density) and not (density.is_finite() and density >= 0.0) {
    fail :bad_setting(:reservoir)
  }
}

// The densities just outside the row, given those of its first and last cells.
pub fn Boundary.outside(self, first: F64, last: F64) -> (F64, F64) {
  match self {
    :ring => (last, first)
    :ends(left, right) => (left.outside(first), right.outside(last))
  }
}

fn End.outside(self, inside: F64) -> F64 {
  match self {
    :open => inside
    :reservoir(density) => density
  }
}
