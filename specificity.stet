// Reconciles scores over a category tree, and picks the most specific label that they support.

pub module

part tree
