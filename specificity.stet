// Reconciles scores over a category tree, and picks the most specific label that they support.

pub module

import ./exact_mean { ExactMean }

part tree, adjustment, descent, examples, calibration, proofs/cycles, proofs/paths
