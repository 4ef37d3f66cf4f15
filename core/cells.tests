fn row(amounts: [Int]) -> Cells {
  Cells.new(amounts, [0, amounts.size], false) else panic("the total fits")
}

fn quarters(counts: [Int]) -> List<Flow> {
  counts.map(count => Flow(i128(count) * (grains_per_unit / 4)))
}

test "whole units move at once, and each end has its own entries in the ledger" {
  var cells = row([5, 5])
  expect cells.transfer(quarters([12, 8, 4]))
  expect cells.amounts == [6, 6]
  expect cells.transfer(quarters([-16, 0, -8]))
  expect cells.amounts == [2, 8]
  expect cells.ledger.left == Crossings { inflow: 3, outflow: 4 }
  expect cells.ledger.right == Crossings { inflow: 2, outflow: 1 }
  expect cells.ledger.inflow() == 5 and cells.ledger.outflow() == 5
}

test "fractions are carried until they come to a unit" {
  var cells = row([2, 0])
  for received in [0, 1, 1, 1, 1, 2, 2, 2] {
    expect cells.transfer(quarters([0, 1, 0]))
    expect cells.amounts == [2 - received, received]
  }
}

test "a fractional amount counts what is being carried" {
  var cells = row([2, 0])
  expect cells.transfer(quarters([0, 1, 0]))
  expect cells.fractional_amount(0) == 1.75 and cells.fractional_amount(1) == 0.25
}

test "what goes round a ring isn't in the ledger" {
  var cells = Cells.new([0, 4], [0, 2], true) else panic("the total fits")
  expect cells.transfer(quarters([12, 0, 12]))
  expect cells.amounts == [3, 1] and cells.ledger == Ledger {}
}

test "each join counts the whole units that cross it, in each direction" {
  var cells = Cells.new([5, 5, 5], [0, 2, 3], true) else panic("the total fits")
  expect cells.transfer(quarters([-4, 0, 9, -4]))
  expect cells.counts == [JoinCount { rightward: 2 }, JoinCount { leftward: 1 }]
  expect cells.transfer(quarters([1, 0, -12, 1])) and cells.transfer(quarters([2, 0, 0, 2]))
  expect cells.counts[0] == JoinCount { rightward: 2, leftward: 3 }
  expect cells.counts[1] == JoinCount { rightward: 1, leftward: 1 }
  expect cells.amounts == [5, 6, 4] and cells.ledger == Ledger {}
}

test "a join's count that doesn't fit is refused" {
  var cells = Cells.new([0, 0], [0, 1, 2], true) else panic("the total fits")
  sign = each(1, -1)
  most = Flow(i128(sign * Int.max_value()) * grains_per_unit)
  expect cells.transfer([most, most, most])
  before = cells.counts
  expect not cells.transfer(quarters([4 * sign; 3]))
  expect cells.counts == before
}

test "a total that doesn't fit is refused" {
  expect Cells.new([Int.max_value(), 1], [0, 2], false) is none
  var cells = row([Int.max_value() - 1, 0])
  expect cells.transfer(quarters([4, 0, 0]))
  expect not cells.transfer(quarters([0, 0, -4]))
  expect cells.amounts == [Int.max_value(), 0] and cells.ledger.inflow() == 1
}

test "a ledger that doesn't fit is refused" {
  var cells = row([0])
  most = Flow(i128(Int.max_value()) * grains_per_unit)
  expect cells.transfer([most, most])
  expect not cells.transfer(quarters([-4, -4]))
  expect cells.ledger.inflow() == Int.max_value()
}

fn afforded(cells: Cells, wanted: [Int]) -> List<Flow> {
  var flows = quarters(wanted)
  cells.prevent_overdrafts(edit flows)
  flows
}

test "a cell gives no more than it has, and its shortfall is passed down the line" {
  expect afforded(row([1, 0, 1]), [0, 9, 9, 9]) == quarters([0, 4, 4, 8])
  expect afforded(row([1, 0, 1]), [-9, -9, -9, 0]) == quarters([-8, -4, -4, 0])
}

test "a cell that's drawn on from both sides gives what it has just once" {
  expect afforded(row([0, 1, 0]), [0, -3, 3, 0]) == quarters([0, -2, 2, 0])
}

test "each side's shortfall is passed down its own line" {
  expect afforded(row([0, 1, 1]), [-9, -3, 9, 9]) == quarters([-1, -1, 3, 7])
}

test "a cell is shared across the face that closes a ring" {
  ring = Cells.new([1, 0, 1], [0, 3], true) else panic("the total fits")
  expect afforded(ring, [-9, 3, -9, -9]) == quarters([-3, 1, -7, -3])
  expect afforded(ring, [9, 9, -3, 9]) == quarters([3, 7, -1, 3])
}

test "any flows are cut as their mirror image is, to within a grain" (
  counts: [u8; 4],
  asked: [i16; 5],
  is_ring: Bool,
) {
  amounts = counts.map(count => Int(count))
  var wanted = asked.map(count => Int(count))
  if is_ring { wanted[4] = wanted[0] }
  cells = Cells.new(amounts, [0, 4], is_ring) else panic("the total fits")
  mirror = Cells.new(amounts.reversed(), [0, 4], is_ring) else panic("the total fits")
  mirrored = afforded(mirror, wanted.reversed().map(count => -count)).reversed()
  for face, flow in afforded(cells, wanted) { expect (flow + mirrored[face]).abs() <= 1 }
}

test "a cell may pass on more than it holds" {
  expect afforded(row([1, 1]), [40, 40, 40]) == quarters([40, 40, 40])
}

test "a shortfall is passed round a ring" {
  ring = Cells.new([0, 1, 1], [0, 3], true) else panic("the total fits")
  expect afforded(ring, [9, 9, 0, 9]) == quarters([4, 4, 0, 4])
  expect afforded(ring, [-9, 0, -9, -9]) == quarters([0, 0, -4, 0])
}

test "any flows leave the books balanced and no cell negative" (
  amounts: [u8; 4],
  steps: List<[i16; 5]>,
  is_ring: Bool,
) {
  var cells =
    Cells.new(amounts.map(amount => Int(amount)), [0, 4], is_ring) else panic("the total fits")
  for step in steps {
    var wanted = step.map(count => Int(count))
    if is_ring { wanted[4] = wanted[0] }
    expect cells.transfer(afforded(cells, wanted))
    expect cells.amounts.all(amount => amount >= 0)
    expect cells.amounts.sum()
      == amounts.sum(amount => Int(amount)) + cells.ledger.inflow() - cells.ledger.outflow()
  }
}
