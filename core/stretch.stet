// The parts that a row is made of.

import ./cells
import ./law { Law }
import ./options { Options }

// Some neighboring cells, from left to right, that share a law and a width.
pub data Stretch {
  amounts: List<Int>,
  law: Law,

  // By default it's the one in the row's options.
  cell_width: F64? = none,
}

// The place in the whole row at which a stretch begins.
pub spec fn first_cell(stretches: [Stretch], stretch: Int) -> Int {
  require 0 <= stretch <= stretches.size

  stretches[..stretch].sum(earlier => earlier.amounts.size)
}

// Whether `amounts` are those of the stretches in order, and `edges` are where they begin and end.
pub spec fn is_laid_out(stretches: [Stretch], amounts: [Int], edges: [Size]) -> Bool {
  edges.size == stretches.size + 1 and has_laid_out(stretches, amounts, edges)
}

// The same, for as many of the stretches as there are edges for.
spec fn has_laid_out(stretches: [Stretch], amounts: [Int], edges: [Size]) -> Bool {
  0 < edges.size <= stretches.size + 1
    and amounts.size == edges[edges.size - 1]
    and (every at, edge in edges { edge == first_cell(stretches, at) })
    and every at in 0..edges.size - 1 {
      edges[at] <= edges[at + 1] <= amounts.size
        and amounts[edges[at]..edges[at + 1]] == stretches[at].amounts
    }
}

// All of the stretches' amounts in order, and the edges that divide them.
pub fn end_to_end(stretches: [Stretch]) -> (List<Int>, List<Size>) {
  proved require stretches.size > 0, every stretch in stretches { stretch.amounts.size > 0 }
  claim is_laid_out(stretches, result.0, result.1) and cells.divide(result.1, result.0.size)
  claim result.0 == stretches.flat_map(stretch => stretch.amounts)

  var amounts = List<Int>()
  var edges: List<Size> = [0]
  for at, stretch in stretches {
    // Adding a stretch leaves the earlier ones where they were.
    invariant edges.size == at + 1 and has_laid_out(stretches, amounts, edges)

    amounts.extend(stretch.amounts)
    edges.push(amounts.size)
  }

  (amounts, edges)
}

pub spec fn Stretch.is_valid(self) -> Bool {
  @amounts.size > 0
    and @law.is_valid()
    and (if @cell_width is some(width) { 0.0 < width < F64.infinity() })
}

// What a stretch moves by. The options are the row's, with the stretch's own cell width.
pub data Regime { law: Law, options: Options }

pub fn regime_of(stretch: Stretch, options: Options) -> Regime {
  cell_width = stretch.cell_width else options.cell_width
  Regime { law: stretch.law, options: Options { ..options, cell_width } }
}

// The density of a single unit.
pub fn Regime.unit(self) -> F64 { 1.0 / @options.cell_width }
