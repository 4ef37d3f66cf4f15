// Runs a million cells whose total is close to the largest Int, and a small ring for many steps.

import flowstep { Law, Solution }

fn check(run: Solution, start: [Int]) {
  for snapshot in run.snapshots {
    net = snapshot.ledger.inflow() - snapshot.ledger.outflow()
    if snapshot.amounts.sum() != start.sum() + net { panic("the books don't balance") }
    if snapshot.amounts.any(amount => amount < 0) { panic("a cell is negative") }
    if snapshot.amounts == start { panic("nothing moved") }
  }
}

fn main() {
  wide = List.filled_by(1_000_000, cell => if cell % 100 < 50 { 18_000_000_000_000 } else { 0 })
  check(flowstep.solve(wide, Law.traffic(1.0, 2e13), :ends(:feed(1e12), :open), [1.0, 4.0]), wide)

  small: List<Int> = [Int.max_value() - 7, 0, 0, 7, 0]
  check(flowstep.solve(small, Law.drift(-1.0), :ring, [0.5, 20_000.0]), small)
}
