// Keeps the count of whole units in each cell, the ledger and the counts at the joins. Nothing else
// can change them, and there's no floating point in the counting.
//
// Face i is the left edge of cell i, so n cells have n + 1 faces. A flow is positive to the right.

part cells/counts, cells/layout, cells/ledger
part cells/transfer, cells/transfer_terms

import ./grains { Flow, grains_per_unit }

// This is half a unit and about a millionth. Round inputs often make a flow of exactly one half,
// and if that were the threshold, noise in the last bit would round it up at one face and down at
// the next, and put a one-unit blip in a level stretch.
const rounding_offset = (1 << 51) + 0x9e37_79b9

// The grains by which the flow across a face is ahead of the whole units that have crossed it.
type Carry = Int where -rounding_offset <= it < grains_per_unit - rounding_offset

// In a ring, the first and last faces are the same one.
pub type Cells {
  pub readonly amounts: List<Int>,
  pub readonly edges: List<Size>,
  pub readonly is_ring: Bool,
  pub readonly starting_total: Count,
  pub readonly ledger: Ledger,
  pub readonly counts: List<JoinCount>,
  carries: List<Carry>,
} where amounts.size > 0 and carries.size == amounts.size + 1
  claim divide(@edges, @amounts.size) and @counts.size == join_count(@edges.size - 1, @is_ring)
  claim @amounts.sum()
    == @starting_total
      + @ledger.left.inflow
      + @ledger.right.inflow
      - @ledger.left.outflow
      - @ledger.right.outflow
  claim @amounts.sum() <= Int.max_value()
  claim every amount in @amounts { amount >= 0 }
  claim every cell in 0..@amounts.size { grains_in(@amounts, @carries, cell) >= 0 }
  claim if @is_ring {
    @carries[0] == @carries[@amounts.size] and @ledger == Ledger {}
  }

// What a cell would hold if units could be split. It's less than one unit from the cell's amount,
// so as long as it isn't negative, the amount can't be.
fn grains_in(amounts: [Int], carries: [Carry], cell: Int) -> i128 {
  i128(amounts[cell]) * grains_per_unit + carries[cell] - carries[cell + 1]
}

pub spec fn Cells.has_no_fractions(self) -> Bool { @carries.all(carry => carry == 0) }

// Returns none if the total doesn't fit in an Int.
pub fn Cells.new(amounts: [Int], edges: [Size], is_ring: Bool) -> Cells? {
  proved require divide(edges, amounts.size), amounts.all(amount => amount >= 0)
  claim (result is none) == (amounts.sum() > Int.max_value())
  claim if result is some(cells) {
    cells.amounts == amounts
      and cells.edges == edges
      and cells.is_ring == is_ring
      and cells.ledger == Ledger {}
      and cells.counts.all(count => count == JoinCount {})
      and cells.has_no_fractions()
  }

  var total = 0
  for amount in amounts { total = try total.checked_add(amount) }
  carries = List<Carry>.filled(amounts.size + 1, 0)
  counts = List.filled(join_count(edges.size - 1, is_ring), JoinCount {})
  Cells { amounts, edges, is_ring, starting_total: total, ledger: Ledger {}, counts, carries }
}

// What claims mean by a cell's density: its whole units and its fractions, divided by its width.
pub spec fn Cells.density(self, cell: Int, cell_width: F64) -> F64 {
  require 0 <= cell < @amounts.size

  fraction = F64(@carries[cell] - @carries[cell + 1]) / F64(grains_per_unit)
  (F64(@amounts[cell]) + fraction) / cell_width
}

// A cell's amount, with the fractions that are on their way in and out.
pub fn Cells.fractional_amount(self, cell: Int) -> F64 {
  F64(@amounts[cell]) + F64(@carries[cell] - @carries[cell + 1]) / F64(grains_per_unit)
}

// The grains that a cell would be left with.
spec fn Cells.grains_after(self, flows: [Flow], cell: Int) -> Int {
  require flows.size == @amounts.size + 1, 0 <= cell < @amounts.size

  grains_in(@amounts, @carries, cell) + flows[cell] - flows[cell + 1]
}

// Whether every cell holds or receives at least what it's asked to give.
pub spec fn Cells.can_afford(self, flows: [Flow]) -> Bool {
  flows.size == @amounts.size + 1
    and every cell in 0..@amounts.size { @grains_after(flows, cell) >= 0 }
}

// Whether each flow is the one that was wanted, or a smaller one in the same direction.
spec fn only_reduced(flows: [Flow], wanted: [Flow]) -> Bool {
  flows.size == wanted.size
    and every face in 0..flows.size { min(wanted[face], 0) <= flows[face] <= max(wanted[face], 0) }
}

// Whether each cell that gives less than was wanted, on either side, keeps nothing back.
spec fn Cells.cuts_only_when_empty(self, flows: [Flow], wanted: [Flow]) -> Bool {
  flows.size == @amounts.size + 1 and wanted.size == flows.size and every cell in 0..@amounts.size {
    if flows[cell] > wanted[cell] or flows[cell + 1] < wanted[cell + 1] {
      @grains_after(flows, cell) <= 0
    }
  }
}

// Whether what two sides got is split between them as their requests were, to within a grain.
spec fn is_fair(left: Int, right: Int, left_asked: Int, right_asked: Int) -> Bool {
  opaque

  asked = left_asked + right_asked
  (left - 1) * asked < (left + right) * left_asked < (left + 1) * asked
}

// Whether each cell that's asked to give through both of its sides favors neither.
spec fn shares_fairly(flows: [Flow], wanted: [Flow]) -> Bool {
  flows.size == wanted.size and every cell in 0..flows.size - 1 {
    if wanted[cell] < 0 < wanted[cell + 1] {
      is_fair(-flows[cell], flows[cell + 1], -wanted[cell], wanted[cell + 1])
    }
  }
}

// Whether `flows` are the wanted ones, less only what a cell doesn't have to give. What comes in
// through an end is never cut.
pub spec fn Cells.grants(self, flows: [Flow], wanted: [Flow]) -> Bool {
  last = @amounts.size
  @can_afford(flows)
    and only_reduced(flows, wanted)
    and @cuts_only_when_empty(flows, wanted)
    and shares_fairly(flows, wanted)
    and (@is_ring or (flows[0] >= wanted[0] and flows[last] <= wanted[last]))
    and (flows == wanted or not @can_afford(wanted))
}

// Reduces the flows out of any cell that would go negative. A cell may pass on what it receives in
// the same step, as it has to in dense traffic, where the cars are faster than the waves.
pub fn Cells.prevent_overdrafts(self, edit flows: [Flow]) {
  proved require flows.size == @amounts.size + 1
  proved require if @is_ring { flows[0] == flows[@amounts.size] }
  claim @grants(flows, old flows)
  claim if @is_ring { flows[0] == flows[@amounts.size] }

  last = @amounts.size
  @share_drained_cells(edit flows)
  spec shared = flows
  loop {
    invariant only_reduced(flows, old flows) and @cuts_only_when_empty(flows, old flows)
    invariant flows == shared or (@is_ring and flows[0] == flows[last])
    invariant every cell in 0..last {
      if old flows[cell] < 0 < old flows[cell + 1] {
        flows[cell] == shared[cell] and flows[cell + 1] == shared[cell + 1]
      }
    }

    invariant if @can_afford(old flows) { flows == old flows }

    @limit_rightward(edit flows)
    @limit_leftward(edit flows)
    if not @is_ring or flows[0] == flows[last] { return }

    // The face that closes the ring was reduced on one side, so the other side receives less.
    // That flow shrinks in every round, and so the loop ends.
    smaller = if flows[0] > 0 { flows[last] } else { flows[0] }
    flows[0] = smaller
    flows[last] = smaller
  }
}

// A cell that gives through both of its sides receives nothing, so what they get doesn't depend on
// any other cut.
fn Cells.share_drained_cells(self, edit flows: [Flow]) {
  require flows.size == @amounts.size + 1
  claim only_reduced(flows, old flows) and @cuts_only_when_empty(flows, old flows)
  claim flows[0] >= old flows[0] and flows[@amounts.size] <= old flows[@amounts.size]
  claim shares_fairly(flows, old flows)
  claim every cell in 0..@amounts.size {
    if old flows[cell] < 0 < old flows[cell + 1] { @grains_after(flows, cell) >= 0 }
  }

  claim if @can_afford(old flows) { flows == old flows }

  for cell in 0..@amounts.size {
    invariant every face in cell + 1..flows.size { flows[face] == old flows[face] }
    invariant flows[cell] == old flows[cell] or 0 <= flows[cell] < old flows[cell]

    if flows[cell] < 0 < flows[cell + 1] {
      (left, right) = shares(grains_in(@amounts, @carries, cell), -flows[cell], flows[cell + 1])
      flows[cell] = -left
      flows[cell + 1] = right
    }
  }
}

// What two sides get of the grains that a cell holds, when they ask for `left` and `right`.
fn shares(held: i128, left: Flow, right: Flow) -> (Flow, Flow) {
  require held >= 0, left > 0, right > 0
  claim 0 <= result.0 <= left and 0 <= result.1 <= right
  claim result.0 + result.1 == min(held, left + right)
  claim is_fair(result.0, result.1, left, right)

  if left + right <= held { return (left, right) }
  to_left = held.mul_div(left, left + right, :half_even) else never
  (to_left, held - to_left)
}

spec fn Cells.can_afford_rightward(self, flows: [Flow]) -> Bool {
  flows.size == @amounts.size + 1 and every cell in 0..@amounts.size {
    flows[cell + 1] <= max(grains_in(@amounts, @carries, cell) + flows[cell], 0)
  }
}

fn Cells.limit_rightward(self, edit flows: [Flow]) {
  require flows.size == @amounts.size + 1
  claim only_reduced(flows, old flows) and flows[0] == old flows[0]
  claim @can_afford_rightward(flows)
  claim every cell in 0..@amounts.size {
    flows[cell + 1]
      == min(old flows[cell + 1], max(grains_in(@amounts, @carries, cell) + flows[cell], 0))
  }

  claim if @can_afford(old flows) { flows == old flows }

  for cell in 0..@amounts.size {
    available = max(grains_in(@amounts, @carries, cell) + flows[cell], 0)
    if flows[cell + 1] > available { flows[cell + 1] = available }
  }
}

fn Cells.limit_leftward(self, edit flows: [Flow]) {
  proved require @can_afford_rightward(flows)
  claim only_reduced(flows, old flows) and flows[@amounts.size] == old flows[@amounts.size]
  claim @can_afford(flows)
  claim every cell in 0..@amounts.size {
    flows[cell]
      == max(old flows[cell], min(flows[cell + 1] - grains_in(@amounts, @carries, cell), 0))
  }

  claim if @can_afford(old flows) { flows == old flows }

  for cell in reverse 0..@amounts.size {
    invariant every face in 0..cell { flows[face] == old flows[face] }

    available = max(grains_in(@amounts, @carries, cell) - flows[cell + 1], 0)
    if flows[cell] < -available { flows[cell] = -available }
  }
}
