// Reconciles scores over a category tree, and picks the most specific label that they support.

pub module

// A claim only covers the calls that return, and these lines prove that they all do.
must not panic
must terminate

import big { Integer }
import ./exact_mean { ExactMean }
import ./floats { Finite, exact }

part tree, cycles, ancestry, shortcuts, hiding
part adjustment, pools, descent, examples, calibration
part partial, pairs, pruning, filling
part proofs/cycles, proofs/ancestry, proofs/hiding
part proofs/pools, proofs/least_squares, proofs/left_alone, proofs/paths, proofs/rates
part proofs/partial, proofs/pruning, proofs/spreading, proofs/filling, proofs/sums
