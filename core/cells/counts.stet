// The whole units that have crossed each join, and what they say of each stretch's books.

part of cells

// The whole units that have crossed one join in each direction.
pub data JoinCount { rightward: Count = 0, leftward: Count = 0 }

// Adds the units that went right, which are negative if they went left. Returns none if there's no
// room for them.
fn JoinCount.with_entry(self, units: i128) -> JoinCount? {
  JoinCount {
    rightward: try Count.of(@rightward + max(units, 0)),
    leftward: try Count.of(@leftward - min(units, 0)),
  }
}

// Whether neither count has fallen, and nothing has crossed if the cap is 0.
pub spec fn JoinCount.may_follow(self, earlier: JoinCount, cap: F64?) -> Bool {
  @as_crossings().extends(earlier.as_crossings()) and (if cap == 0.0 { self == earlier })
}

// A join's counts, as the stretch on its right would enter them in a ledger.
spec fn JoinCount.as_crossings(self) -> Crossings {
  Crossings { inflow: @rightward, outflow: @leftward }
}

// The units that have gone right across an edge, less those that have gone left. A join's counts
// say that, or else the ledger does. On a ring, the first edge is the last.
pub spec fn net_crossing(
  edge: Int,
  stretch_count: Int,
  counts: [JoinCount],
  ledger: Ledger,
) -> Int {
  join = if edge == 0 { stretch_count - 1 } else { edge - 1 }
  if 0 <= join < counts.size {
    counts[join].rightward - counts[join].leftward
  } else if edge == 0 {
    ledger.left.inflow - ledger.left.outflow
  } else {
    ledger.right.outflow - ledger.right.inflow
  }
}

spec fn Cells.crossed(self, edge: Int) -> Int {
  net_crossing(edge, @edges.size - 1, @counts, @ledger)
}

// What a stretch must have started with, if the counts and the ledger are right.
pub spec fn Cells.opening_balance(self, stretch: Int) -> Int {
  require 0 <= stretch < @edges.size - 1

  @amounts[@edges[stretch]..@edges[stretch + 1]].sum() - @crossed(stretch) + @crossed(stretch + 1)
}

// Whether each stretch has gained just what the counts and the ledger say that it has.
pub spec fn Cells.balances_with(self, earlier: Cells) -> Bool {
  @edges == earlier.edges and every stretch in 0..@edges.size - 1 {
    @opening_balance(stretch) == earlier.opening_balance(stretch)
  }
}
