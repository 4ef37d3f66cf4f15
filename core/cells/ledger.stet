// The whole units that have crossed the two ends of the row.

part of cells

pub type Count = Int where it >= 0

// The whole units that have come in and gone out at one end.
pub data Crossings { inflow: Count = 0, outflow: Count = 0 }

spec fn Crossings.extends(self, earlier: Crossings) -> Bool {
  @inflow >= earlier.inflow and @outflow >= earlier.outflow
}

// Whether this is `before` with `inward` grains entered on their own side: as inflow, or as outflow
// if they're negative. `carried` is how much the fraction that waits at the end has grown.
spec fn Crossings.records(self, before: Crossings, inward: Int, carried: Int) -> Bool {
  came_in = @inflow - before.inflow
  went_out = @outflow - before.outflow
  (came_in - went_out) * grains_per_unit + carried == inward
    and (if inward > 0 { came_in >= 0 } else { came_in == 0 })
    and (if inward < 0 { went_out >= 0 } else { went_out == 0 })
}

fn Crossings.with_entry(self, inward: i128) -> Crossings {
  Crossings { inflow: Int(@inflow + max(inward, 0)), outflow: Int(@outflow - min(inward, 0)) }
}

pub data Ledger { left: Crossings = Crossings {}, right: Crossings = Crossings {} }
  where left.inflow + right.inflow <= Int.max_value()
    and left.outflow + right.outflow <= Int.max_value()

pub fn Ledger.inflow(self) -> Int { @left.inflow + @right.inflow }

pub fn Ledger.outflow(self) -> Int { @left.outflow + @right.outflow }

// Whether none of the four counts has fallen.
pub spec fn Ledger.extends(self, earlier: Ledger) -> Bool {
  @left.extends(earlier.left) and @right.extends(earlier.right)
}

// Adds the units that came in at each end, which are negative if they went out. Returns none if
// the ledger has no room for them.
fn Ledger.with_entries(self, left: i128, right: i128) -> Ledger? {
  inflow = i128(@inflow()) + max(left, 0) + max(right, 0)
  outflow = i128(@outflow()) - min(left, 0) - min(right, 0)
  if max(inflow, outflow) > Int.max_value() { return none }
  Ledger { left: @left.with_entry(left), right: @right.with_entry(right) }
}
