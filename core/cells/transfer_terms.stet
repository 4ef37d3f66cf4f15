// The terms of the claims about a transfer, and their lemmas.

part of cells

// Whether this is `before` with as much of the wanted flows moved as its cells could give.
pub spec fn Cells.follows(self, before: Cells, wanted: [Flow]) -> Bool {
  any flows: List<Flow> {
    before.grants(flows, wanted)
      and @has_moved(before, flows)
      and @has_recorded(before, flows)
      and @has_counted(before, flows)
  }
}

// Whether this is `before` with every grain of `flows` moved, so that no fraction is dropped.
pub spec fn Cells.has_moved(self, before: Cells, flows: [Flow]) -> Bool {
  @amounts.size == before.amounts.size
    and flows.size == @amounts.size + 1
    and every cell in 0..@amounts.size {
      grains_in(@amounts, @carries, cell) == before.grains_after(flows, cell)
    }
}

// Whether each end's entries in the ledger have gained just what `flows` took across that end.
spec fn Cells.has_recorded(self, before: Cells, flows: [Flow]) -> Bool {
  require @amounts.size == before.amounts.size, flows.size == @amounts.size + 1

  last = @amounts.size
  @is_ring
    or (@ledger.left.records(before.ledger.left, flows[0], @carries[0] - before.carries[0])
      and @ledger.right.records(
        before.ledger.right,
        -flows[last],
        before.carries[last] - @carries[last],
      ))
}

// Whether each join's counts have gained just what `flows` took across it.
spec fn Cells.has_counted(self, before: Cells, flows: [Flow]) -> Bool {
  require @amounts.size == before.amounts.size, flows.size == @amounts.size + 1

  @counts.size == before.counts.size and every join, count in @counts {
    face = before.edges[join + 1]
    carried = @carries[face] - before.carries[face]
    count.as_crossings().records(before.counts[join].as_crossings(), flows[face], carried)
  }
}

spec fn Cells.has_room_for(self, flows: [Flow]) -> Bool {
  left: Int = whole_units(@carries[0], flows[0])
  right: Int = -whole_units(@carries[@amounts.size], flows[@amounts.size])
  @is_ring
    or (@amounts.sum() + left + right <= Int.max_value()
      and @ledger.inflow() + max(left, 0) + max(right, 0) <= Int.max_value()
      and @ledger.outflow() - min(left, 0) - min(right, 0) <= Int.max_value())
}

spec fn Cells.can_count(self, flows: [Flow]) -> Bool {
  require flows.size == @amounts.size + 1

  every join, count in @counts {
    units: Int = whole_units(@carries[@edges[join + 1]], flows[@edges[join + 1]])
    count.rightward + units <= Int.max_value() and count.leftward - units <= Int.max_value()
  }
}

spec fn Cells.units_across(self, flows: [Flow], face: Int) -> Int {
  require flows.size == @carries.size, 0 <= face < flows.size

  whole_units(@carries[face], flows[face])
}

proof fn stretches_balance(after: Cells, before: Cells, flows: [Flow]) {
  require after.edges == before.edges, flows.size == before.carries.size == after.carries.size
  require every cell, amount in before.amounts {
    after.amounts[cell]
      == amount + before.units_across(flows, cell) - before.units_across(flows, cell + 1)
  }

  require every stretch in 0..before.edges.size - 1 {
    (after.crossed(stretch) - before.crossed(stretch))
        - (after.crossed(stretch + 1) - before.crossed(stretch + 1))
      == before.units_across(flows, before.edges[stretch])
        - before.units_across(flows, before.edges[stretch + 1])
  }

  claim after.balances_with(before)

  prove every stretch in 0..before.edges.size - 1 {
    after.opening_balance(stretch) == before.opening_balance(stretch)
  } by {
    inner_faces_cancel(after, before, flows, before.edges[stretch], before.edges[stretch + 1])
  }
}

proof fn inner_faces_cancel(after: Cells, before: Cells, flows: [Flow], from: Int, to: Int) {
  require flows.size == before.carries.size == after.carries.size, 0 <= from <= to < flows.size
  require every cell, amount in before.amounts {
    after.amounts[cell]
      == amount + before.units_across(flows, cell) - before.units_across(flows, cell + 1)
  }

  claim after.amounts[from..to].sum()
    == before.amounts[from..to].sum()
      + before.units_across(flows, from)
      - before.units_across(flows, to)
  decreases to - from

  if from < to { inner_faces_cancel(after, before, flows, from, to - 1) }
}
