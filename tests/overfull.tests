// One very dense cell or reservoir, as a feed can build up, mustn't hide what the law does at
// ordinary densities.

import flowstep { Law, Options, Stepper }

test "an overfull cell doesn't hide the fastest wave" {
  law = Law.sediment(1.0, 1000.0, 1.1)
  var bed = Stepper([274, 24_251], law, :ring)
  step = bed.step_toward(100.0) else panic("there's time left")
  expect law.wave_speed(952.0).abs() * step.to <= 0.9
}

test "a reservoir fills a road at capacity, however dense it is" {
  density = each(1e2, 1e13, 1e14, 1e15, 1e18)
  var road = Stepper([0, 0, 0], Law.traffic(1.0, 100.0), :ends(:reservoir(density), :open))
  road.advance_to(100.0)
  expect road.ledger().inflow() == 2500
}

fn bed_after_settling(reservoir: F64) -> List<Int> {
  start = List.filled_by(60, cell => if cell < 30 { 0 } else { 1000 })
  var bed = Stepper(start, Law.sediment(-1.0, 1000.0, 4.65), :ends(:open, :reservoir(reservoir)))
  bed.advance_to(40.0)
  bed.amounts()
}

test "a dense reservoir behind a packed bed doesn't change the front" {
  expect bed_after_settling(1e5) == bed_after_settling(1e3)
}

type Shape = sediment | sludge
type Tenths = Int where 0 <= it <= 19

// A law with one crest and one inflection, which algebra places. Its scale runs from a tenth of a
// unit to a billion. The densest cell is from 3 times that scale up to all that can be counted.
data Hump {
  shape: Shape,
  steepness: Int where 11 <= it <= 100,
  magnitude: Int where -1 <= it <= 9,
  excess: Int where 5 <= it <= 190,
  runs_left: Bool,
}

// Vesilind's law for sludge, which never quite stops.
fn sludge_flux(density: F64, speed: F64, crest: F64) -> F64 {
  speed * density * (-density / crest).exp()
}

fn sludge_speed(density: F64, speed: F64, crest: F64) -> F64 {
  speed * (1.0 - density / crest) * (-density / crest).exp()
}

fn Hump.scale(self) -> F64 { F64(10.0).powi(@magnitude) }
fn Hump.exponent(self) -> F64 { F64(@steepness) / 10.0 }
fn Hump.crest(self) -> F64 { @scale() / (@exponent() + 1.0) }
fn Hump.inflection(self) -> F64 { 2.0 * @crest() }
fn Hump.densest(self) -> F64 { min(@scale() * F64(10.0).pow(F64(@excess) / 10.0), 9e18) }

fn Hump.law(self) -> Law {
  speed = if @runs_left { -1.0 } else { 1.0 }
  match @shape {
    :sediment => Law.sediment(speed, @scale(), @exponent())
    :sludge => Law {
      flux: sludge_flux(_, speed, @crest()),
      wave_speed: sludge_speed(_, speed, @crest()),
    }
  }
}

// The reservoir upstream is the densest, and the one downstream is held at `lowest`.
fn Hump.start(self, amounts: [Int], lowest: F64, options: Options) -> Stepper {
  (left, right) = if @runs_left { (lowest, @densest()) } else { (@densest(), lowest) }
  Stepper(amounts, @law(), :ends(:reservoir(left), :reservoir(right)), options)
}

test "however wide the range, a step allows for the wave at the inflection" (
  hump: Hump,
  tenths_of_crest: Tenths,
) {
  lowest = hump.crest() * F64(tenths_of_crest) / 10.0
  var row = hump.start([Int(lowest.ceil())], lowest, Options {})
  step = row.step_toward(1000.0) else panic("there's time left")
  expect hump.law().wave_speed(hump.inflection()).abs() * step.to <= 0.9 + 1e-9
}

test "however wide the range, an empty row fills at the crest's flow" (hump: Hump) {
  var row = hump.start([0, 0], 0.0, Options {})
  row.advance_to(40.0)
  expect (F64(row.ledger().inflow()) - 40.0 * hump.law().flux(hump.crest()).abs()).abs() <= 0.51
}

test "however wide the range, a flux that inflects gets minmod" (hump: Hump) {
  ramp = [0.0, 0.1, 0.3, 0.6, 0.8, 0.9].map(part => Int(part * hump.crest()))
  var chosen = hump.start(ramp, 0.0, Options {})
  var minmod = hump.start(ramp, 0.0, Options { limiter: :minmod })
  chosen.advance_to(3.0)
  minmod.advance_to(3.0)
  expect chosen.amounts() == minmod.amounts()
}
