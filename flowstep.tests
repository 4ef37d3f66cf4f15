import ./tests/helpers { open, steps_to, whole_cells }

test "dye comes in from a reservoir and leaves by the open end" {
  var pipe = Stepper([1, 2, 3], Law.drift(1.0), :ends(:reservoir(7.0), :open), whole_cells)
  pipe.advance_to(2.0)
  expect pipe.amounts() == [7, 7, 1] and pipe.steps == 2 and pipe.starting_total() == 6
  expect pipe.ledger().left == Crossings { inflow: 14 }
  expect pipe.ledger().right == Crossings { outflow: 5 }
}

test "a negative flux moves to the left, and a reservoir's density is per length" {
  options = Options { ..whole_cells, cell_width: 0.5 }
  var pipe = Stepper([1, 2, 3], Law.drift(-1.0), :ends(:open, :reservoir(8.0)), options)
  pipe.advance_to(0.5)
  expect pipe.amounts() == [2, 3, 4]
  expect pipe.ledger() == Ledger { left: Crossings { outflow: 1 }, right: Crossings { inflow: 4 } }
}

test "dye goes round a ring" {
  var pipe = Stepper([1, 2, 3, 0], Law.drift(each(1.0, -3.0)), :ring, whole_cells)
  pipe.advance_to(7.0)
  expect pipe.amounts() == [2, 3, 0, 1] and pipe.ledger() == Ledger {}
}

test "steps are as long as the wave allows, and the last lands on the target" {
  options = Options { cell_width: 4.0, courant: 0.5 }
  var pipe = Stepper([5, 0], Law.drift(-2.0), :ring, options)
  expect steps_to(edit pipe, 2.25) == [
    Step { from: 0.0, to: 1.0, fastest_wave: 2.0 },
    Step { from: 1.0, to: 2.0, fastest_wave: 2.0 },
    Step { from: 2.0, to: 2.25, fastest_wave: 2.0 },
  ]
  expect pipe.time == 2.25 and pipe.step_toward(2.25) is none
}

test "a trickle of a thousandth of a unit a step still arrives" {
  var pipe = Stepper([0], Law.drift(1.0), :ends(:reservoir(0.001), :open), whole_cells)
  pipe.advance_to(3000.0)
  expect pipe.ledger().inflow() == 3 and pipe.ledger().outflow() == 3
}

test "a road at capacity has no waves, and passes far more cars in a step than it holds" {
  var road = Stepper([50, 50], Law.traffic(1.0, 100.0), open)
  road.advance_to(1000.0)
  expect road.steps == 1 and road.amounts() == [50, 50] and road.ledger().outflow() == 25_000
}

test "a bad start is refused" {
  law = Law.drift(1.0)
  expect Stepper([], law, open) fails :no_cells
  expect Stepper([0, -1], law, open) fails :negative_amount(1)
  expect Stepper([Int.max_value(), 1], law, open) fails :too_many_units

  bad = each(-1.0, F64.nan(), F64.infinity())
  expect Stepper([1], law, :ends(:reservoir(bad), :open)) fails :bad_setting(:reservoir)
  expect Stepper([1], law, :ends(:open, :reservoir(bad))) fails :bad_setting(:reservoir)
  expect Stepper([1], law, open, Options { cell_width: each(bad, 0.0) }) fails :bad_setting(
    :cell_width
  )
  expect Stepper([1], law, open, Options { courant: each(bad, 0.0, 1.01) }) fails :bad_setting(
    :courant
  )
}

test "a time that has passed or isn't finite is refused" {
  var pipe = Stepper([1], Law.drift(1.0), open)
  pipe.advance_to(2.0)
  expect pipe.advance_to(each(1.0, F64.nan(), F64.infinity())) fails :bad_time(_)
  expect pipe.time == 2.0
}

fn message_of(call: fn() fails Problem) -> Text? {
  call() catch refusal { return "{refusal}" }
  none
}

test "problems read as sentences" {
  law = Law.drift(1e200)
  expect message_of(() => { _ = Stepper([], law, :ring) }) == "there must be at least one cell"
  expect message_of(() => { _ = Stepper([0, -1], law, :ring) }) == "cell 1 has a negative amount"

  var ring = Stepper([0, 0], law, :ring, Options { cell_width: 1e-200 })
  expect message_of(() => ring.set_ends(:open, :open)) == "a ring has no ends to set"
  expect message_of(() => ring.advance_to(-1.0)) == "time -1 isn't finite, or has already passed"
  expect message_of(() => ring.advance_to(1.0))
    == "at time 0, a stable step is too short to move the clock"
}

test "each snapshot has its own amounts and the ledger so far" {
  run = solve([4, 0], Law.drift(1.0), :ends(:closed, :open), [0.0, 1.0, 1.0, 2.0], whole_cells)
  expect run.snapshots.map(snapshot => snapshot.amounts) == [[4, 0], [0, 4], [0, 4], [0, 0]]
  expect run.snapshots.map(snapshot => snapshot.ledger.outflow()) == [0, 0, 0, 4]
  expect run.snapshots.map(snapshot => snapshot.steps) == [0, 1, 1, 2]
  expect run.ledger == Ledger { right: Crossings { outflow: 4 } }
}

test "snapshots land on awkward times to the last bit" {
  times: List<F64> = [5e-324, 0.1, 0.3, 0.1 + 0.2, 1.0 / 3.0, 77.7]
  run = solve([9, 0, 2], Law.traffic(0.7, 10.0), :ring, times)
  expect run.snapshots.map(snapshot => snapshot.time) == times
}

test "with no times, there are no snapshots" {
  expect solve([1], Law.drift(1.0), open, []) == Solution { snapshots: [], ledger: Ledger {} }
}

test "times that are out of order are refused before any step" {
  expect solve([1], Law.drift(1.0), :ring, [1e15, 2.0]) fails :bad_time(_)
  expect solve([1], Law.drift(1.0), :ring, [-1.0]) fails :bad_time(_)
}
