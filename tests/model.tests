// Compares drawn runs, step by step, with a plain model whose cells hold floats. The model shares
// only the law's flux with the package, and knows by algebra where each flux turns.

import flowstep { Boundary, Crossings, End, Law, Limiter, Stepper }
import math { pi }
import ./setups { Edge, Percent, Row, Setup, Shape }

// `crossed` has the units that have gone right across each face since the start.
type Model { setup: Setup, law: Law, amounts: List<F64>, crossed: List<F64> }

fn Model.new(setup: Setup, amounts: [Int]) -> Model {
  crossed = List.filled(amounts.size + 1, 0.0)
  Model { setup, law: setup.law(), amounts: amounts.map(amount => F64(amount)), crossed }
}

// The density at any place, in the row or beyond it.
fn Model.density(self, boundary: Boundary, cell: Int) -> F64 {
  size = @amounts.size
  :ends(left, right) = boundary else return @amounts[cell.floor_mod(size)] / @setup.cell_width()
  if cell < 0 and left is :reservoir(density) { return density }
  if cell >= size and right is :reservoir(density) { return density }
  @amounts[cell.clamp(0, size - 1)] / @setup.cell_width()
}

// The densities at which the flux has a crest or a trough.
fn turning_points(setup: Setup) -> List<F64> {
  full = setup.density(100)
  match setup.shape {
    :drift => []
    :traffic => [full / 2.0]
    :sediment => [full / 5.65]
    :ripples => List.filled_by(100, turn => (F64(turn) + 0.5) * pi * full / 15.0)
  }
}

fn Model.godunov(self, left: F64, right: F64) -> F64 {
  var flux = @law.flux(left)
  for density in turning_points(@setup) + [right] {
    if left < density <= right { flux = min(flux, @law.flux(density)) }
    if right <= density < left { flux = max(flux, @law.flux(density)) }
  }

  flux
}

// The flux that a closed or fed end sets at this face, if it has one.
fn Model.forced_flux(self, boundary: Boundary, face: Int) -> F64? {
  :ends(left, right) = boundary else return none
  if face == 0 { return rate_of(left) }
  if face == @amounts.size { return -(try rate_of(right)) }
  none
}

fn rate_of(end: End) -> F64? {
  if end is :feed(rate) { rate } else if end is :closed { 0.0 } else { none }
}

// Lax and Wendroff's correction for the wave that goes from a face into the cell on one side of it.
fn Model.correction(self, boundary: Boundary, face: Int, into: Int, duration: F64) -> F64 {
  left = @density(boundary, face - 1)
  right = @density(boundary, face)
  if left == right or @forced_flux(boundary, face) is not none { return 0.0 }
  jump = @law.flux(@density(boundary, into)) - @godunov(left, right)
  cells_crossed = (jump / (right - left)).abs() * duration / @setup.cell_width()
  jump * max(1.0 - cells_crossed, 0.0) / 2.0
}

// Each limiter is in its textbook form, as a function of the ratio of the two corrections.
fn limited(limiter: Limiter, upwind: F64, here: F64) -> F64 {
  if upwind * here <= 0.0 { return 0.0 }
  ratio = upwind / here
  here * match limiter {
    :first_order => 0.0
    :minmod => min(ratio, 1.0)
    :van_leer => 2.0 / (1.0 + 1.0 / ratio)
    :monotonized_central => min(min(2.0 * ratio, (1.0 + ratio) / 2.0), 2.0)
    :superbee => max(min(2.0 * ratio, 1.0), min(ratio, 2.0))
  }
}

// The densities at which README.md says that a law is sampled.
fn Model.places(self, low: F64, high: F64) -> List<F64> {
  var places = List.filled_by(65, part => low + (high - low) * F64(part) / 64.0)
  for part in 0..64 {
    first = max(1.2 * places[part], 0.001 / @setup.cell_width())
    for step in 0..300 {
      if first * F64(1.2).powi(step + 1) >= places[part + 1] { break }
      places.push(first * F64(1.2).powi(step))
    }
  }

  places.sorted()
}

// The default is first order while the flux changes its curve more than once, and minmod while it
// does so once, as seen at those places.
fn Model.limiter(self, boundary: Boundary) -> Limiter {
  if @setup.limiter is some(chosen) { return chosen }
  present = List.filled_by(@amounts.size + 2, cell => @density(boundary, cell - 1)).sorted()
  low = present[0]
  high = present[present.size - 1]
  if low == high { return :monotonized_central }
  places = @places(low, high)
  fluxes = places.map(density => @law.flux(density))
  slope = (@law.flux(high) - @law.flux(low)) / (high - low)
  largest = fluxes.map(flux => flux.abs()).sorted()[fluxes.size - 1]
  noise = 1e-12 * max(slope.abs() * high, largest)
  bends = List.filled_by(places.size - 2, at => {
    (near, far) = (places[at + 1] - places[at], places[at + 2] - places[at + 1])
    2.0 * ((far * fluxes[at] + near * fluxes[at + 2]) / (near + far) - fluxes[at + 1])
  })

  steepest = List
      .filled_by(places.size - 1, at => {
        run = places[at + 1] - places[at]
        if run == 0.0 { 0.0 } else { (fluxes[at + 1] - fluxes[at]).abs() / run }
      })
      .max()
    else 0.0

  var curves_up = List<Bool>()
  for at, bend in bends {
    too_little = (places[at + 2] - low) / 1e9 + 1e-6 / @setup.cell_width()
    rounding = 1e-12 * max(steepest * places[at + 2], fluxes[at + 2].abs())
    if bend.abs() > rounding + steepest * too_little { curves_up.push(bend > 0.0) }
  }

  curves_up.dedup()
  if curves_up.size > 2 { return :first_order }
  curves_both_ways = bends.any(bend => bend > noise) and bends.any(bend => bend < -noise)
  if curves_both_ways { :minmod } else { :monotonized_central }
}

fn Model.wanted_flows(self, boundary: Boundary, duration: F64) -> List<F64> {
  limiter = @limiter(boundary)
  List.filled_by(@amounts.size + 1, face => {
    if @forced_flux(boundary, face) is some(flux) { return flux * duration }
    rightward = limited(
      limiter,
      @correction(boundary, face - 1, face - 1, duration),
      @correction(boundary, face, face, duration),
    )
    leftward = limited(
      limiter,
      @correction(boundary, face + 1, face, duration),
      @correction(boundary, face, face - 1, duration),
    )

    first_order = @godunov(@density(boundary, face - 1), @density(boundary, face))
    (first_order + rightward + leftward) * duration
  })
}

// A cell that falls short cuts all that it gives by one factor, which can leave a neighbor short.
fn cut_shortfalls(amounts: [F64], edit flows: [F64]) {
  for _ in amounts {
    for cell, amount in amounts {
      available = amount + max(flows[cell], 0.0) + max(-flows[cell + 1], 0.0)
      asked = max(-flows[cell], 0.0) + max(flows[cell + 1], 0.0)
      if asked <= available { continue }
      if flows[cell] < 0.0 { flows[cell] *= available / asked }
      if flows[cell + 1] > 0.0 { flows[cell + 1] *= available / asked }
    }
  }
}

fn Model.step(edit self, boundary: Boundary, duration: F64) {
  var flows = @wanted_flows(boundary, duration)
  cut_shortfalls(@amounts, edit flows)
  @move(flows)
}

fn Model.move(edit self, flows: [F64]) {
  for cell in 0..@amounts.size {
    @amounts[cell] = max(@amounts[cell] + flows[cell] - flows[cell + 1], 0.0)
  }

  for face, flow in flows { @crossed[face] += flow }
}

// Takes each of the stepper's steps in the model too. A count is rounded by up to half a unit at
// each face, and the floats may differ by a billionth of a full cell.
fn expect_agreement(edit stepper: Stepper, edit model: Model, boundary: Boundary, target: F64) {
  noise = 1e-5 + 1e-7 * F64(model.setup.one_percent())
  loop {
    before = stepper.ledger()
    step = stepper.step_toward(target) else return
    model.step(boundary, step.to - step.from)

    // The model would follow steps that were needlessly short, so that's checked here.
    cells_crossed = model.setup.speed().abs() * (step.to - step.from) / model.setup.cell_width()
    expect step.to == target or cells_crossed >= F64(model.setup.courant) / 10.0 - 1e-6

    for cell, amount in stepper.amounts() {
      expect (F64(amount) - model.amounts[cell]).abs() <= 1.0 + noise
    }

    if boundary is :ring { continue }
    expect_crossings(before.left, stepper.ledger().left, model.crossed[0], noise)
    expect_crossings(
      before.right,
      stepper.ledger().right,
      -model.crossed[model.amounts.size],
      noise,
    )
  }
}

// In one step, units cross an end in just one direction.
fn expect_crossings(before: Crossings, after: Crossings, net_inflow: F64, noise: F64) {
  expect (F64(after.inflow - after.outflow) - net_inflow).abs() <= 0.5 + noise
  expect min(after.inflow - before.inflow, after.outflow - before.outflow) == 0
}

// Runs for a while with each pair of ends in turn.
fn expect_agreement_with_ends(setup: Setup, pairs: [(Edge, Edge)]) {
  var stepper = setup.start(:ends(setup.end(pairs[0].0), setup.end(pairs[0].1)))
  var model = Model(setup, stepper.amounts())
  for at, (left, right) in pairs {
    if at > 0 { stepper.set_ends(setup.end(left), setup.end(right)) }
    target = stepper.time + 2.7 * setup.cell_width()
    expect_agreement(edit stepper, edit model, :ends(setup.end(left), setup.end(right)), target)
  }
}

test "a ring agrees with the model" (setup: Setup) {
  var stepper = setup.start(:ring)
  var model = Model(setup, stepper.amounts())
  expect_agreement(edit stepper, edit model, :ring, 7.3 * setup.cell_width())
}

test "a row agrees with the model as its ends change" (setup: Setup, pairs: [(Edge, Edge); 3]) {
  expect_agreement_with_ends(setup, pairs)
}

test "each law agrees with the model, in both directions and between each pair of ends" {
  setup = Setup {
    first: 1,
    rest: [20, 45, 90, 100, 60, 10, 2],
    scale: 5,
    shape: each(Shape.all),
    runs_left: each(false, true),
    width: 23,
    courant: 8,
    limiter: none,
  }

  edges = [Edge.open, :closed, :reservoir(0), :reservoir(70), :feed(90), :feed(-120)]
  expect_agreement_with_ends(setup, [(edges[each(0..6)], edges[each(0..6)])])
}

test "a row that settles where its flux is 0 keeps the model's limiter" {
  setup = Setup {
    first: 2,
    rest: [14, 13],
    scale: 7,
    shape: :ripples,
    runs_left: true,
    width: 7,
    courant: 7,
    limiter: none,
  }

  expect_agreement_with_ends(setup, List.filled(3, (Edge.closed, Edge.open)))
}

// The greatest flux one way, from `low` to `high`, and at least 0. `way` is 1 for rightward.
fn Model.greatest(self, way: F64, low: F64, high: F64) -> F64 {
  var greatest = 0.0
  for density in turning_points(@setup) + [low, high] {
    if low <= density <= high { greatest = max(greatest, way * @law.flux(density)) }
  }

  greatest
}

fn Model.offer(self, cell: Int, way: F64) -> F64 { @greatest(way, 0.0, @density(:ring, cell)) }

fn Model.room(self, cell: Int, way: F64) -> F64 {
  match @setup.shape {
    :drift => if way * @setup.speed() > 0.0 { F64.infinity() } else { 0.0 }
    :traffic | :sediment => @greatest(way, @density(:ring, cell), @setup.density(100))
    :ripples => @greatest(way, 0.0, @setup.density(100))  // The same crests recur forever.
  }
}

fn join_flux(left: Model, right: Model, cap: F64?) -> F64 {
  last = left.amounts.size - 1
  net = min(left.offer(last, 1.0), right.room(0, 1.0))
    - min(right.offer(0, -1.0), left.room(last, -1.0))
  if cap is some(most) and net.abs() > most { most.copysign(net) } else { net }
}

// Steps a row that has a model for each stretch.
fn step_row(row: Row, edit models: [Model], duration: F64) {
  fluxes = List.filled_by(row.join_count(), join => {
    join_flux(models[join], models[(join + 1) % models.size], row.cap(join))
  })

  var flows = List<F64>()
  for at, model in models {
    left = if at == 0 and row.boundary() is :ends(end, _) {
      end
    } else {
      :feed(fluxes[(at - 1).floor_mod(models.size)])
    }

    right = if at == fluxes.size and row.boundary() is :ends(_, end) {
      end
    } else {
      :feed(-fluxes[at])
    }

    flows.extend(model.wanted_flows(:ends(left, right), duration)[min(at, 1)..])
  }

  cut_shortfalls(models.flat_map(model => model.amounts), edit flows)
  var first = 0
  for edit model in models {
    model.move(flows[first..=first + model.amounts.size])
    first += model.amounts.size
  }
}

fn expect_row_agreement(edit stepper: Stepper, edit models: [Model], row: Row) {
  noise = 1e-5 + 1e-7 * F64(row.first.one_percent())
  target = stepper.time + 3.7 * row.crossing_time()
  while stepper.step_toward(target) is some(step) {
    duration = step.to - step.from
    step_row(row, edit models, duration)
    expect step.to == target or row.setups().any(setup => {
      setup.speed().abs() * duration / setup.cell_width() >= F64(setup.courant) / 10.0 - 1e-6
    })

    for cell, amount in models.flat_map(model => model.amounts) {
      expect (F64(stepper.amounts()[cell]) - amount).abs() <= 1.0 + noise
    }

    expect stepper.counts().size == row.join_count()
    for join, count in stepper.counts() {
      crossed = models[join].crossed[models[join].amounts.size]
      expect (F64(count.rightward - count.leftward) - crossed).abs() <= 0.5 + noise
    }
  }
}

test "a row of stretches agrees with the model as its caps change" (row: Row, caps: [Percent?; 4]) {
  var stepper = row.start()
  var models = row.setups().map(setup => Model(setup, setup.amounts()))
  expect_row_agreement(edit stepper, edit models, row)

  changed = Row { ..row, caps }
  for join in 0..row.join_count() { stepper.set_cap(join, changed.cap(join)) }
  expect_row_agreement(edit stepper, edit models, changed)
}
