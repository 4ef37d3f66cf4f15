// The parts that a row is made of.

import ./law { Law }
import ./options { Options }

// What a stretch moves by. The options are the row's, with the stretch's own cell width.
pub data Regime { law: Law, options: Options }

// The density of a single unit.
pub fn Regime.unit(self) -> F64 { 1.0 / @options.cell_width }

// How far a wave may go in one step.
pub fn Regime.reach(self) -> F64 { @options.courant * @options.cell_width }
