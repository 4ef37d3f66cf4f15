// The parts that a row is made of.

import ./law { Law }
import ./options { Options }

// Some neighboring cells, from left to right, that share a law and a width.
pub data Stretch {
  amounts: List<Int>,
  law: Law,

  // By default it's the one in the row's options.
  cell_width: F64? = none,
}

// All of the stretches' amounts in order, and the edges that divide them.
pub fn end_to_end(stretches: [Stretch]) -> (List<Int>, List<Size>) {
  var amounts = List<Int>()
  var edges: List<Size> = [0]
  for stretch in stretches {
    amounts.extend(stretch.amounts)
    edges.push(amounts.size)
  }

  (amounts, edges)
}

// What a stretch moves by. The options are the row's, with the stretch's own cell width.
pub data Regime { law: Law, options: Options }

pub fn regime_of(stretch: Stretch, options: Options) -> Regime {
  cell_width = stretch.cell_width else options.cell_width
  Regime { law: stretch.law, options: Options { ..options, cell_width } }
}

// The density of a single unit.
pub fn Regime.unit(self) -> F64 { 1.0 / @options.cell_width }

// How far a wave may go in one step.
pub fn Regime.reach(self) -> F64 { @options.courant * @options.cell_width }
