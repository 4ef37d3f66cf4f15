// Runs a million cells whose total is close to the largest Int, a small ring for many steps, a
// ring of a thousand stretches, and a million ticks, both short of the stability limit and at it.

import flowstep { Law, Options, Solution, Stepper, Stretch }

fn check(run: Solution, start: [Int]) {
  for snapshot in run.snapshots {
    net = snapshot.ledger.inflow() - snapshot.ledger.outflow()
    if snapshot.amounts.sum() != start.sum() + net { panic("the books don't balance") }
    if snapshot.amounts.any(amount => amount < 0) { panic("a cell is negative") }
    if snapshot.amounts == start { panic("nothing moved") }
  }
}

fn check_many_stretches() {
  ring = List.filled_by(1000, at => Stretch {
    amounts: List.filled(1000, 9_000_000_000_000),
    law: Law.traffic(1.0, if at % 2 == 0 { 2e13 } else { 1e13 }),
  })

  end = flowstep.solve_row(ring, :ring, [4.0]).snapshots[0]
  for at, stretch in ring {
    gain = end.counts[(at - 1).floor_mod(1000)].rightward - end.counts[at].rightward
    if gain == 0 { panic("nothing queued") }
    if end.amounts[1000 * at..1000 * (at + 1)].sum() != stretch.amounts.sum() + gain {
      panic("a stretch's books don't balance")
    }
  }
}

fn check_many_ticks(options: Options) {
  var ring = Stepper([1600, 0, 0, 0], Law.drift(1.0), :ring, options)
  while ring.step_toward(100_000.0) is some(step) {
    if step.to != F64(ring.steps) * 0.1 { panic("a tick drifted") }
  }

  if ring.steps != 1_000_000 { panic("a tick was missed") }
}

fn main() {
  wide = List.filled_by(1_000_000, cell => if cell % 100 < 50 { 18_000_000_000_000 } else { 0 })
  check(flowstep.solve(wide, Law.traffic(1.0, 2e13), :ends(:feed(1e12), :open), [1.0, 4.0]), wide)

  small: List<Int> = [Int.max_value() - 7, 0, 0, 7, 0]
  check(flowstep.solve(small, Law.drift(-1.0), :ring, [0.5, 20_000.0]), small)
  check_many_stretches()
  check_many_ticks(Options { tick: 0.1 })
  check_many_ticks(Options { cell_width: 0.1, courant: 1.0, tick: 0.1 })
}
