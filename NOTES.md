# Notes

## Rules that must always hold
These hold for whole lists and for pairs, with either filling, and whatever is hidden.

1. After reconciling, every category that has a score is the root, or has a parent that scores at
   least as much.
2. The scores that I give get the smallest squared adjustment that makes them agree with each other,
   and stay unchanged if they already did. A category that I leave out never moves them.
3. If my pairs name every category and aren't refused, I get what the whole list gives.
4. An answer is the deepest visible category that the evidence supports. It's never a hidden
   category, or one without a score.
5. Raising the threshold only ever moves an answer toward the root.
6. Hiding categories changes no reconciled score. At the same threshold, it changes an answer only
   if that answer is now hidden, and then to its nearest visible ancestor.
7. The error count for my examples is exact, with an ancestor counted as correct.
8. The chosen threshold stays within my allowance, and no threshold within it is more specific.
9. A threshold that I save and read back as README.md shows gives the same answers as the one that
   was chosen.
10. The time for an answer or an example from pairs goes by the given categories and their
    ancestors, whatever the label.

## Other rules
- If several pairs are at fault, the refusal is about the first. A pair is checked for an unknown
  name, a repeated name, a score that isn't finite and a score below zero, in that order.
- An example's label is checked before its scores.
- A sum of zeros is positive zero, even if they were all negative zero.
