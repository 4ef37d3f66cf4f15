// Keeps the count of whole units in each cell, the ledger and the counts at the joins. Nothing else
// can change them, and there's no floating point in the counting.
//
// Face i is the left edge of cell i, so n cells have n + 1 faces. A flow is positive to the right.

part cells/counts, cells/layout, cells/ledger
part cells/overdrafts, cells/sharing, cells/transfer, cells/transfer_terms

import ./grains { Flow, grains_per_unit }

// This is half a unit and about a millionth. Round inputs often make a flow of exactly one half,
// and if that were the threshold, noise in the last bit would round it up at one face and down at
// the next, and put a one-unit blip in a level stretch.
const rounding_offset = (1 << 51) + 0x9e37_79b9

// The grains by which the flow across a face is ahead of the whole units that have crossed it.
type Carry = Int where -rounding_offset <= it < grains_per_unit - rounding_offset

// In a ring, the first and last faces are the same one.
pub type Cells {
  pub readonly amounts: List<Int>,
  pub readonly edges: List<Size>,
  pub readonly is_ring: Bool,
  pub readonly starting_total: Count,
  pub readonly ledger: Ledger,
  pub readonly counts: List<JoinCount>,
  carries: List<Carry>,
} where amounts.size > 0 and carries.size == amounts.size + 1
  claim divide(@edges, @amounts.size) and @counts.size == join_count(@edges.size - 1, @is_ring)
  claim @amounts.sum()
    == @starting_total
      + @ledger.left.inflow
      + @ledger.right.inflow
      - @ledger.left.outflow
      - @ledger.right.outflow
  claim @amounts.sum() <= Int.max_value()
  claim every amount in @amounts { amount >= 0 }
  claim every cell in 0..@amounts.size { grains_in(@amounts, @carries, cell) >= 0 }
  claim if @is_ring {
    @carries[0] == @carries[@amounts.size] and @ledger == Ledger {}
  }

// What a cell would hold if units could be split. It's less than one unit from the cell's amount,
// so as long as it isn't negative, the amount can't be.
fn grains_in(amounts: [Int], carries: [Carry], cell: Int) -> i128 {
  i128(amounts[cell]) * grains_per_unit + carries[cell] - carries[cell + 1]
}

pub spec fn Cells.has_no_fractions(self) -> Bool { @carries.all(carry => carry == 0) }

// Returns none if the total doesn't fit in an Int.
pub fn Cells.new(amounts: [Int], edges: [Size], is_ring: Bool) -> Cells? {
  proved require divide(edges, amounts.size), amounts.all(amount => amount >= 0)
  claim (result is none) == (amounts.sum() > Int.max_value())
  claim if result is some(cells) {
    cells.amounts == amounts
      and cells.edges == edges
      and cells.is_ring == is_ring
      and cells.ledger == Ledger {}
      and cells.counts.all(count => count == JoinCount {})
      and cells.has_no_fractions()
  }

  var total = 0
  for amount in amounts { total = try total.checked_add(amount) }
  carries = List<Carry>.filled(amounts.size + 1, 0)
  counts = List.filled(join_count(edges.size - 1, is_ring), JoinCount {})
  Cells { amounts, edges, is_ring, starting_total: total, ledger: Ledger {}, counts, carries }
}

// What claims mean by a cell's density: its whole units and its fractions, divided by its width.
pub spec fn Cells.density(self, cell: Int, cell_width: F64) -> F64 {
  require 0 <= cell < @amounts.size

  fraction = F64(@carries[cell] - @carries[cell + 1]) / F64(grains_per_unit)
  (F64(@amounts[cell]) + fraction) / cell_width
}

// A cell's amount, with the fractions that are on their way in and out.
pub fn Cells.fractional_amount(self, cell: Int) -> F64 {
  F64(@amounts[cell]) + F64(@carries[cell] - @carries[cell + 1]) / F64(grains_per_unit)
}
