// Shares a cell that's asked to give through both of its sides, and hasn't enough.

part of cells

// A cell that gives through both of its sides receives nothing, so what they get doesn't depend on
// any other cut.
fn Cells.share_drained_cells(self, edit flows: [Flow]) {
  require flows.size == @amounts.size + 1
  claim only_reduced(flows, old flows) and @cuts_only_when_empty(flows, old flows)
  claim flows[0] >= old flows[0] and flows[@amounts.size] <= old flows[@amounts.size]
  claim shares_fairly(flows, old flows)
  claim every cell in 0..@amounts.size {
    if old flows[cell] < 0 < old flows[cell + 1] { @grains_after(flows, cell) >= 0 }
  }

  claim if @can_afford(old flows) { flows == old flows }

  for cell in 0..@amounts.size {
    invariant every face in cell + 1..flows.size { flows[face] == old flows[face] }
    invariant flows[cell] == old flows[cell] or 0 <= flows[cell] < old flows[cell]

    if flows[cell] < 0 < flows[cell + 1] {
      (left, right) = shares(grains_in(@amounts, @carries, cell), -flows[cell], flows[cell + 1])
      flows[cell] = -left
      flows[cell + 1] = right
    }
  }
}

// What two sides get of the grains that a cell holds, when they ask for `left` and `right`.
fn shares(held: i128, left: Flow, right: Flow) -> (Flow, Flow) {
  require held >= 0, left > 0, right > 0
  claim 0 <= result.0 <= left and 0 <= result.1 <= right
  claim result.0 + result.1 == min(held, left + right)
  claim is_fair(result.0, result.1, left, right)

  if left + right <= held { return (left, right) }
  to_left = held.mul_div(left, left + right, :half_even) else never
  (to_left, held - to_left)
}

// A pump may ask for more than a flow can count, and `shares` then sees only an unlimited flow. So
// where that stands for a cell's larger request, this scales the smaller one down to match. The
// cell is drained either way. `flux_at` is the real rate across a face.
pub fn keep_proportion(edit flows: [Flow], cell: Int, flux_at: fn(Int) -> F64) {
  (left, right) = (-flows[cell], flows[cell + 1])
  if left <= 0 or right <= 0 { return }

  // These are compared without the duration, since the product may be too large even for a float.
  left_rate = -flux_at(cell)
  right_rate = flux_at(cell + 1)
  if right == grains.unlimited_flow and left_rate < right_rate {
    flows[cell] = -scaled_down(left, left_rate / right_rate)
  } else if left == grains.unlimited_flow and right_rate < left_rate {
    flows[cell + 1] = scaled_down(right, right_rate / left_rate)
  }
}

// Reduces a flow to this part of an unlimited one. Rounding mustn't make it larger.
fn scaled_down(flow: Flow, part: F64) -> Flow {
  require flow > 0
  claim 0 <= result <= flow

  scaled = grains.to_flow(part * F64(Int.max_value())) else panic("the part is less than 1")
  min(scaled.abs(), flow)
}

// The rest are the terms of the claims.

// Whether each cell that's asked to give through both of its sides favors neither.
spec fn shares_fairly(flows: [Flow], wanted: [Flow]) -> Bool {
  flows.size == wanted.size and every cell in 0..flows.size - 1 {
    if wanted[cell] < 0 < wanted[cell + 1] {
      is_fair(-flows[cell], flows[cell + 1], -wanted[cell], wanted[cell + 1])
    }
  }
}

// Whether what two sides got is split between them as their requests were, to within a grain.
spec fn is_fair(left: Int, right: Int, left_asked: Int, right_asked: Int) -> Bool {
  opaque

  asked = left_asked + right_asked
  (left - 1) * asked < (left + right) * left_asked < (left + 1) * asked
}
