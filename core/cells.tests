fn row(amounts: [Int]) -> Cells { Cells.new(amounts, false) else panic("the total fits") }

fn quarters(counts: [Int]) -> List<Flow> {
  counts.map(count => Flow(i128(count) * (grains_per_unit / 4)))
}

test "whole units move at once, and each end has its own entries in the ledger" {
  var cells = row([5, 5])
  expect cells.transfer(quarters([12, 8, 4]))
  expect cells.amounts == [6, 6]
  expect cells.transfer(quarters([-16, 0, -8]))
  expect cells.amounts == [2, 8]
  expect cells.ledger.left == Crossings { inflow: 3, outflow: 4 }
  expect cells.ledger.right == Crossings { inflow: 2, outflow: 1 }
  expect cells.ledger.inflow() == 5 and cells.ledger.outflow() == 5
}

test "fractions are carried until they come to a unit" {
  var cells = row([2, 0])
  for received in [0, 1, 1, 1, 1, 2, 2, 2] {
    expect cells.transfer(quarters([0, 1, 0]))
    expect cells.amounts == [2 - received, received]
  }
}

test "a fractional amount counts what is being carried" {
  var cells = row([2, 0])
  expect cells.transfer(quarters([0, 1, 0]))
  expect cells.fractional_amount(0) == 1.75 and cells.fractional_amount(1) == 0.25
}

test "what goes round a ring isn't in the ledger" {
  var cells = Cells.new([0, 4], true) else panic("the total fits")
  expect cells.transfer(quarters([12, 0, 12]))
  expect cells.amounts == [3, 1] and cells.ledger == Ledger {}
}

test "a total that doesn't fit is refused" {
  expect Cells.new([Int.max_value(), 1], false) is none
  var cells = row([Int.max_value() - 1, 0])
  expect cells.transfer(quarters([4, 0, 0]))
  expect not cells.transfer(quarters([0, 0, -4]))
  expect cells.amounts == [Int.max_value(), 0] and cells.ledger.inflow() == 1
}

test "a ledger that doesn't fit is refused" {
  var cells = row([0])
  most = Flow(i128(Int.max_value()) * grains_per_unit)
  expect cells.transfer([most, most])
  expect not cells.transfer(quarters([-4, -4]))
  expect cells.ledger.inflow() == Int.max_value()
}
