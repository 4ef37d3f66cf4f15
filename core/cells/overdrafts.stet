// Cuts the flows that a cell can't afford.

part of cells

// Reduces the flows out of any cell that would go negative. A cell may pass on what it receives in
// the same step, as it has to in dense traffic, where the cars are faster than the waves.
pub fn Cells.prevent_overdrafts(self, edit flows: [Flow]) {
  proved require flows.size == @amounts.size + 1
  proved require if @is_ring { flows[0] == flows[@amounts.size] }
  claim @grants(flows, old flows)
  claim if @is_ring { flows[0] == flows[@amounts.size] }

  last = @amounts.size
  @share_drained_cells(edit flows)
  spec shared = flows
  loop {
    invariant only_reduced(flows, old flows) and @cuts_only_when_empty(flows, old flows)
    invariant flows == shared or (@is_ring and flows[0] == flows[last])
    invariant every cell in 0..last {
      if old flows[cell] < 0 < old flows[cell + 1] {
        flows[cell] == shared[cell] and flows[cell + 1] == shared[cell + 1]
      }
    }

    invariant if @can_afford(old flows) { flows == old flows }

    @limit_rightward(edit flows)
    @limit_leftward(edit flows)
    if not @is_ring or flows[0] == flows[last] { return }

    // The face that closes the ring was reduced on one side, so the other side receives less.
    // That flow shrinks in every round, and so the loop ends.
    smaller = if flows[0] > 0 { flows[last] } else { flows[0] }
    flows[0] = smaller
    flows[last] = smaller
  }
}

fn Cells.limit_rightward(self, edit flows: [Flow]) {
  require flows.size == @amounts.size + 1
  claim only_reduced(flows, old flows) and flows[0] == old flows[0]
  claim @can_afford_rightward(flows)
  claim every cell in 0..@amounts.size {
    flows[cell + 1]
      == min(old flows[cell + 1], max(grains_in(@amounts, @carries, cell) + flows[cell], 0))
  }

  claim if @can_afford(old flows) { flows == old flows }

  for cell in 0..@amounts.size {
    available = max(grains_in(@amounts, @carries, cell) + flows[cell], 0)
    if flows[cell + 1] > available { flows[cell + 1] = available }
  }
}

fn Cells.limit_leftward(self, edit flows: [Flow]) {
  proved require @can_afford_rightward(flows)
  claim only_reduced(flows, old flows) and flows[@amounts.size] == old flows[@amounts.size]
  claim @can_afford(flows)
  claim every cell in 0..@amounts.size {
    flows[cell]
      == max(old flows[cell], min(flows[cell + 1] - grains_in(@amounts, @carries, cell), 0))
  }

  claim if @can_afford(old flows) { flows == old flows }

  for cell in reverse 0..@amounts.size {
    invariant every face in 0..cell { flows[face] == old flows[face] }

    available = max(grains_in(@amounts, @carries, cell) - flows[cell + 1], 0)
    if flows[cell] < -available { flows[cell] = -available }
  }
}

// The rest are the terms of the claims.

// Whether `flows` are the wanted ones, less only what a cell doesn't have to give. What comes in
// through an end is never cut.
pub spec fn Cells.grants(self, flows: [Flow], wanted: [Flow]) -> Bool {
  last = @amounts.size
  @can_afford(flows)
    and only_reduced(flows, wanted)
    and @cuts_only_when_empty(flows, wanted)
    and shares_fairly(flows, wanted)
    and (@is_ring or (flows[0] >= wanted[0] and flows[last] <= wanted[last]))
    and (flows == wanted or not @can_afford(wanted))
}

// Whether every cell holds or receives at least what it's asked to give.
pub spec fn Cells.can_afford(self, flows: [Flow]) -> Bool {
  flows.size == @amounts.size + 1
    and every cell in 0..@amounts.size { @grains_after(flows, cell) >= 0 }
}

spec fn Cells.can_afford_rightward(self, flows: [Flow]) -> Bool {
  flows.size == @amounts.size + 1 and every cell in 0..@amounts.size {
    flows[cell + 1] <= max(grains_in(@amounts, @carries, cell) + flows[cell], 0)
  }
}

// The grains that a cell would be left with.
spec fn Cells.grains_after(self, flows: [Flow], cell: Int) -> Int {
  require flows.size == @amounts.size + 1, 0 <= cell < @amounts.size

  grains_in(@amounts, @carries, cell) + flows[cell] - flows[cell + 1]
}

// Whether each flow is the one that was wanted, or a smaller one in the same direction.
spec fn only_reduced(flows: [Flow], wanted: [Flow]) -> Bool {
  flows.size == wanted.size
    and every face in 0..flows.size { min(wanted[face], 0) <= flows[face] <= max(wanted[face], 0) }
}

// Whether each cell that gives less than was wanted, on either side, keeps nothing back.
spec fn Cells.cuts_only_when_empty(self, flows: [Flow], wanted: [Flow]) -> Bool {
  flows.size == @amounts.size + 1 and wanted.size == flows.size and every cell in 0..@amounts.size {
    if flows[cell] > wanted[cell] or flows[cell + 1] < wanted[cell + 1] {
      @grains_after(flows, cell) <= 0
    }
  }
}
