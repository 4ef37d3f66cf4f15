// Moves whole units across the faces, and enters them in the ledger and the counts.

part of cells

// Moves whole units across each face, and carries the rest of its flow forward. Returns false, and
// changes nothing, if the total, the ledger or a join's count would no longer fit in an Int.
pub fn Cells.transfer(edit self, flows: [Flow]) -> Bool {
  proved require flows.size == @amounts.size + 1
  proved require if @is_ring { flows[0] == flows[@amounts.size] }
  proved require @can_afford(flows)

  claim @starting_total == old @starting_total and @is_ring == old @is_ring
  claim @amounts.size == old @amounts.size and @balances_with(old self)
  claim if not result { identical(self, old self) }
  claim result == ((old self).has_room_for(flows) and (old self).can_count(flows))
  claim if result {
    @has_moved(old self, flows) and @has_recorded(old self, flows) and @has_counted(old self, flows)
  }

  last = @amounts.size
  left = whole_units(@carries[0], flows[0])
  right = whole_units(@carries[last], flows[last])
  ledger = if @is_ring { @ledger } else { @ledger.with_entries(left, -right) else return false }
  if i128(@starting_total) + ledger.inflow() - ledger.outflow() > Int.max_value() { return false }
  counts = @counts_after(flows) else return false

  move_units(edit @amounts, edit @carries, flows)
  @ledger = ledger
  @counts = counts

  // This only keeps the search short.
  prove if not @is_ring or @edges.size > 2 {
    every edge, face in @edges {
      @crossed(edge) - (old self).crossed(edge) == (old self).units_across(flows, face)
    }
  }

  proof stretches_balance(self, old self, flows)
  true
}

fn Cells.counts_after(self, flows: [Flow]) -> List<JoinCount>? {
  require flows.size == @amounts.size + 1
  claim if result is some(counted) {
    counted.size == @counts.size and every join, count in @counts {
      counted[join].rightward - counted[join].leftward
        == count.rightward - count.leftward + @units_across(flows, @edges[join + 1])
    }
  }

  var counts = List<JoinCount>()
  for join, count in @counts {
    face = @edges[join + 1]
    counts.push(try count.with_entry(whole_units(@carries[face], flows[face])))
  }

  counts
}

fn move_units(edit amounts: [Int], edit carries: [Carry], flows: [Flow]) {
  require carries.size == amounts.size + 1, flows.size == carries.size
  spec first_units = whole_units(old carries[0], flows[0])

  claim every face in 0..flows.size {
    carries[face]
      == old carries[face]
        + flows[face]
        - whole_units(old carries[face], flows[face]) * grains_per_unit
  }

  claim every cell in 0..amounts.size {
    amounts[cell]
      == old amounts[cell]
        + whole_units(old carries[cell], flows[cell])
        - whole_units(old carries[cell + 1], flows[cell + 1])
  }

  claim amounts.sum()
    == (old amounts).sum()
      + first_units
      - whole_units(old carries[amounts.size], flows[amounts.size])

  var entering = cross(edit carries[0], flows[0])
  for cell in 0..amounts.size {
    leaving = cross(edit carries[cell + 1], flows[cell + 1])
    amounts[cell] = Int(amounts[cell] + entering - leaving)
    entering = leaving
  }
}

// Returns the whole units that cross a face, and leaves the rest in its carry.
fn cross(edit carry: Carry, flow: Flow) -> i128 {
  units = whole_units(carry, flow)
  carry = Int(flow + carry - units * grains_per_unit)
  units
}

// The whole units that cross a face, which are the nearest to what's due.
fn whole_units(carry: Carry, flow: Flow) -> i128 {
  claim 0 <= carry + flow + rounding_offset - result * grains_per_unit < grains_per_unit

  (flow + carry + rounding_offset) >> 52
}
