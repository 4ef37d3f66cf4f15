// Generated runs, which are checked after every step for the harms that must never happen.

import flowstep { Boundary, End, Law, Limiter, Options, Stepper }

type Percent = Int where 0 <= it <= 100
type Shape = drift | traffic | sediment | ripples
type Edge = open | closed | reservoir(Percent) | feed(i8)

// With `scale`, a full cell holds from a hundred units to a hundred trillion.
data Setup {
  first: Percent,
  rest: List<Percent>,
  scale: Int where 0 <= it <= 12,
  shape: Shape,
  runs_left: Bool,
  width: Int where 1 <= it <= 30,
  courant: Int where 2 <= it <= 10,
  limiter: Limiter?,
}

fn Setup.cell_width(self) -> F64 { F64(@width) / 10.0 }
fn Setup.one_percent(self) -> Int { 10.pow(@scale) }
fn Setup.density(self, percent: Int) -> F64 { F64(percent * @one_percent()) / @cell_width() }

// A flow is a float, and the larger it is, the likelier that its last bit tips a count by one unit.
fn Setup.slack(self) -> Int {
  if @scale <= 2 { 0 } else { 1 }
}

// This has several crests and troughs, and flows both ways.
fn ripple_flux(density: F64, speed: F64, full: F64) -> F64 {
  speed * full / 15.0 * (15.0 * density / full).sin()
}

fn ripple_speed(density: F64, speed: F64, full: F64) -> F64 {
  speed * (15.0 * density / full).cos()
}

fn Setup.law(self) -> Law {
  speed = if @runs_left { -1.3 } else { 0.7 }
  full = @density(100)
  match @shape {
    :drift => Law.drift(speed)
    :traffic => Law.traffic(speed, full)
    :sediment => Law.sediment(speed, full, 4.65)
    :ripples => Law { flux: ripple_flux(_, speed, full), wave_speed: ripple_speed(_, speed, full) }
  }
}

fn Setup.end(self, edge: Edge) -> End {
  match edge {
    :open => :open
    :closed => :closed
    :reservoir(percent) => :reservoir(@density(percent))
    :feed(rate) => :feed(@density(rate) / 100.0)
  }
}

fn Setup.start(self, boundary: Boundary) -> Stepper {
  var amounts: List<Int> = [@first * @one_percent()]
  for percent in @rest.first_items(20) { amounts.push(percent * @one_percent()) }
  options = Options { cell_width: @cell_width(), courant: F64(@courant) / 10.0, limiter: @limiter }
  Stepper(amounts, @law(), boundary, options)
}

fn highest(amounts: [Int]) -> Int { amounts.max() else panic("there's a cell") }
fn lowest(amounts: [Int]) -> Int { amounts.min() else panic("there's a cell") }

test "with any ends, the books balance, no cell is negative and the time is met" (
  setup: Setup,
  left: Edge,
  right: Edge,
) {
  var stepper = setup.start(:ends(setup.end(left), setup.end(right)))
  total = stepper.amounts().sum()
  target = 7.3 * setup.cell_width()
  var time = 0.0
  while stepper.step_toward(target) is some(step) {
    expect step.from == time and time < step.to <= target
    time = step.to
    ledger = stepper.ledger()
    expect stepper.amounts().sum() == total + ledger.inflow() - ledger.outflow()
    expect lowest(stepper.amounts()) >= 0
    if left is :closed { expect ledger.left.inflow == 0 and ledger.left.outflow == 0 }
    if right is :closed {
      expect ledger.right.inflow == 0 and ledger.right.outflow == 0
    }
  }

  expect time == target
}

test "no wave between the densities that are present outruns a step" (setup: Setup) {
  var stepper = setup.start(:ring)
  law = setup.law()
  for _ in 0..5 {
    // A cell's fractions can put it up to a unit from its amount.
    margin = min(stepper.steps, 1)
    low = F64(lowest(stepper.amounts()) + margin) / setup.cell_width()
    high = F64(highest(stepper.amounts()) - margin) / setup.cell_width()
    step = stepper.step_toward(10.0) else return
    if low > high { return }
    for part in 0..=300 {
      speed = law.wave_speed(low + (high - low) * F64(part) / 300.0).abs()
      cells_crossed = speed * (step.to - step.from) / setup.cell_width()
      expect cells_crossed <= F64(setup.courant) / 10.0 + 1e-9
    }
  }
}

test "no cell goes above the highest or below the lowest that it started among" (
  setup: Setup,
  is_ring: Bool,
) {
  var stepper = setup.start(if is_ring { :ring } else { :ends(:open, :open) })
  low = lowest(stepper.amounts())
  high = highest(stepper.amounts())
  while stepper.step_toward(9.0 * setup.cell_width()) is not none {
    expect stepper.amounts().all(amount => low - setup.slack() <= amount <= high + setup.slack())
  }
}

test "a flow of exactly half a unit puts no blip in a level stretch" {
  low = each(1, 2, 4)
  start = [low, low, low, 5, 5, low, low, 5]
  options = Options { courant: each(0.5, 0.9) }
  var road = Stepper(start, Law.traffic(-0.7, 20.0), :ends(:open, :open), options)
  road.advance_to(100.0)
  expect road.amounts().all(cars => cars == 5)
}

test "rounding in a huge flow overshoots by no more than a unit" {
  high = 99_000_000_000_000
  options = Options { cell_width: 2.3, courant: 1.0 }
  law = Law.traffic(-1.3, 1e14 / 2.3)
  var road = Stepper([high, 31_000_000_000_000], law, :ends(:open, :open), options)
  while road.step_toward(20.7) is not none { expect highest(road.amounts()) <= high + 1 }
  expect road.amounts() == [high, high]
}

test "a closed end never overfills a road or a bed" (setup: Setup, is_road: Bool) {
  crowded = Setup { ..setup, shape: if is_road { :traffic } else { :sediment } }
  var stepper = crowded.start(:ends(:closed, :closed))
  while stepper.step_toward(9.0 * setup.cell_width()) is not none {
    expect highest(stepper.amounts()) <= 100 * setup.one_percent() + setup.slack()
  }
}

test "it doesn't matter where a ring is cut" (setup: Setup) {
  var ring = setup.start(:ring)
  var turned = Stepper(turn(ring.amounts()), setup.law(), :ring, ring.options)
  ring.advance_to(5.0 * setup.cell_width())
  turned.advance_to(5.0 * setup.cell_width())
  for cell, amount in turn(ring.amounts()) { expect amount == turned.amounts()[cell] }
}

fn turn(amounts: [Int]) -> List<Int> { amounts[1..].map(amount => amount) + [amounts[0]] }
