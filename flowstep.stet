// Advances a one-dimensional conservation law, and accounts for every unit.

pub module

import ./core/cells

pub type Count = cells.Count

pub type Ledger = cells.Ledger
pub type Crossings = cells.Crossings
