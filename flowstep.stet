// Advances a one-dimensional conservation law, and accounts for every unit.

pub module

import ./core/cells
import ./core/law
import ./core/problem

pub type Count = cells.Count
pub type Crossings = cells.Crossings
pub type Law = law.Law
pub type Ledger = cells.Ledger
pub type Problem = problem.Problem
pub type Setting = problem.Setting
