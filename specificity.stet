// Reconciles scores over a category tree, and picks the most specific label that they support.

pub module

// A claim only covers the calls that return, and these lines prove that they all do.
must not panic
must terminate

import big { Integer }
import ./exact_mean { ExactMean }
import ./floats { Finite, exact }

part tree, shortcuts, adjustment, pools, descent, examples, calibration
part partial, pairs, pruning, filling, hiding
part proofs/cycles, proofs/pools, proofs/least_squares, proofs/left_alone
part proofs/paths, proofs/rates, proofs/partial, proofs/filling, proofs/sums, proofs/hiding
part proofs/pruning, proofs/spreading
