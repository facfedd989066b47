// Reconciles scores over a category tree, and picks the most specific label that they support.

pub module

import ./exact_mean { ExactMean }
import ./floats { Finite, exact }

part tree
part adjustment
part pools
part descent
part examples
part calibration
part proofs/cycles
part proofs/paths
part proofs/pools
