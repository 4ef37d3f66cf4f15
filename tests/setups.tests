// The rows, laws, ends and options that generated tests draw.

import flowstep { Boundary, Cap, End, Law, Limiter, Options, Stepper, Stretch }

pub type Percent = Int where 0 <= it <= 100
pub type Shape = drift | traffic | sediment | ripples
pub type Edge = open | closed | reservoir(Percent) | feed(i8)

// With `scale`, a full cell holds from a hundred units to a hundred trillion.
pub data Setup {
  first: Percent,
  rest: List<Percent>,
  scale: Int where 0 <= it <= 12,
  shape: Shape,
  runs_left: Bool,
  width: Int where 1 <= it <= 30,
  courant: Int where 2 <= it <= 10,
  limiter: Limiter?,
}

pub fn Setup.cell_width(self) -> F64 { F64(@width) / 10.0 }
pub fn Setup.one_percent(self) -> Int { 10.pow(@scale) }
pub fn Setup.density(self, percent: Int) -> F64 { F64(percent * @one_percent()) / @cell_width() }

// A flow is a float, and the larger it is, the likelier that its last bit tips a count by one unit.
pub fn Setup.slack(self) -> Int {
  if @scale <= 2 { 0 } else { 1 }
}

// This has several crests and troughs, and flows both ways.
fn ripple_flux(density: F64, speed: F64, full: F64) -> F64 {
  speed * full / 15.0 * (15.0 * density / full).sin_full_range()
}

fn ripple_speed(density: F64, speed: F64, full: F64) -> F64 {
  speed * (15.0 * density / full).cos_full_range()
}

// Under each of these laws, no wave is faster than this.
pub fn Setup.speed(self) -> F64 {
  if @runs_left { -1.3 } else { 0.7 }
}

pub fn Setup.law(self) -> Law { @law_with_speed(@speed()) }

pub fn Setup.law_with_speed(self, speed: F64) -> Law {
  full = @density(100)
  match @shape {
    :drift => Law.drift(speed)
    :traffic => Law.traffic(speed, full)
    :sediment => Law.sediment(speed, full, 4.65)
    :ripples => Law { flux: ripple_flux(_, speed, full), wave_speed: ripple_speed(_, speed, full) }
  }
}

pub fn Setup.end(self, edge: Edge) -> End {
  match edge {
    :open => :open
    :closed => :closed
    :reservoir(percent) => :reservoir(@density(percent))
    :feed(rate) => :feed(@density(rate) / 100.0)
  }
}

// With no ends, it's a ring.
pub fn Setup.boundary(self, ends: (Edge, Edge)?) -> Boundary {
  (left, right) = ends else return :ring
  :ends(@end(left), @end(right))
}

pub fn Setup.amounts(self) -> List<Int> {
  var amounts: List<Int> = [@first * @one_percent()]
  for percent in @rest.first_items(20) { amounts.push(percent * @one_percent()) }
  amounts
}

pub fn Setup.options(self) -> Options {
  Options { cell_width: @cell_width(), courant: F64(@courant) / 10.0, limiter: @limiter }
}

pub fn Setup.start(self, boundary: Boundary, tick: F64? = none) -> Stepper {
  Stepper(@amounts(), @law(), boundary, Options { ..@options(), tick })
}

pub fn Setup.stretch(self) -> Stretch {
  Stretch { amounts: @amounts(), law: @law(), cell_width: @cell_width() }
}

// A row of two to four stretches. A cap of 100 percent is about what a road can carry.
pub data Row {
  first: Setup,
  second: Setup,
  rest: List<Setup>,
  longest: Int where 1 <= it <= 6,
  is_one_way: Bool,
  ends: (Edge, Edge)?,
  caps: [Percent?; 4],
}

// The first stretch gives the scale and the options.
pub fn Row.setups(self) -> List<Setup> {
  ([@first, @second] + @rest.first_items(2)).map(setup => Setup {
    ..@first,
    first: setup.first,
    rest: setup.rest.first_items(@longest - 1),
    shape: setup.shape,
    runs_left: if @is_one_way { @first.runs_left } else { setup.runs_left },
    width: setup.width,
  })
}

pub fn Row.stretches(self) -> List<Stretch> { @setups().map(setup => setup.stretch()) }

pub fn Row.boundary(self) -> Boundary {
  (left, right) = @ends else return :ring
  setups = @setups()
  :ends(setups[0].end(left), setups[setups.size - 1].end(right))
}

pub fn Row.join_count(self) -> Int {
  @setups().size - if @ends is none { 0 } else { 1 }
}

pub fn Row.cap(self, join: Int) -> F64? { @setups()[join].density(try @caps[join]) / 4.0 }

// About the time that a wave takes to cross the narrowest cell.
pub fn Row.crossing_time(self) -> F64 {
  @setups().map(setup => setup.cell_width()).min() else panic("there's a stretch")
}

pub fn Row.start(self, tick: F64? = none) -> Stepper {
  var caps = List<Cap>()
  for join in 0..@join_count() {
    if @cap(join) is some(rate) { caps.push(Cap { join, rate }) }
  }

  Stepper.of_row(@stretches(), @boundary(), Options { ..@first.options(), tick }, caps)
}

// The part of a whole row's `amounts` that's in one of these stretches.
pub fn amounts_in(stretches: [Setup], stretch: Int, amounts: [Int]) -> List<Int> {
  sizes = stretches.map(setup => setup.amounts().size)
  amounts[sizes[..stretch].sum()..sizes[..=stretch].sum()]
}
