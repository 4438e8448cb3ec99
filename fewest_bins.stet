// Packs weighted items into as few identical bins as it can.

pub module

import ./packer/problem as problems

pub type Problem = problems.Problem
pub type ProblemError = problems.ProblemError
