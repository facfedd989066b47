# Notes

## Open questions about the spec
There are none. The owner's answers to the earlier ones are under Decisions.

## Rules that must always hold
1. After adjustment, no child outscores its parent.
2. Scores that were already consistent stay unchanged.
3. No smaller squared adjustment would have made the scores consistent.
4. Raising the threshold only ever moves an answer toward the root.
5. An answer is the deepest visible category that the evidence supports.
6. The error count for my examples is exact, with an ancestor counted as correct.
7. The chosen threshold stays within my allowance, and no threshold within it is more specific.

When I give scores for only some of the categories, rules 4 to 7 hold too, and so do these.

8. A category that I leave out never moves a score that I gave. Mine change by the least that makes
   them agree with each other, and not at all if they already did.
9. If I name every category and am not refused, I get what the whole list gives.
10. With either filling, every category that has a score has a parent that scores at least as much,
    unless it's the root.
11. No category without a score is ever my answer.

When I hide categories, all of those rules hold too, and so do these.

12. A hidden category is never my answer.
13. Hiding categories changes no reconciled score. At the same threshold, it changes an answer only
    if that answer is now hidden, and then to its nearest visible ancestor.

Between calibrating and using a threshold, these hold.

14. A threshold that I save and read back as README.md shows gives the same answers as the one that
    was chosen.
15. The time for an answer or an example from pairs goes by the given categories and their
    ancestors, whatever the label and whatever is hidden. Skipping the other categories changes no
    score, answer, report, chosen threshold or refusal, bit for bit.

## Decisions
The owner has settled these.
- The best child needs no lead beyond being ahead, so 0.91 is chosen over 0.90.
- A tie stops an answer, even one that was made by adjusting or filling.
- A score has to be above the threshold to clear it.
- An answer that's more specific than its label is an error.
- A threshold or an allowance that's out of range is stopped in the caller.
- An example can't be saved, and goes by the tree that made it.
- The chosen threshold has no margin for new inputs.
- A score of negative infinity is refused, even as a log probability.

## Other rules
- If several pairs are at fault, the refusal is about the first. A pair is checked for an unknown
  name, a repeated name, a score that isn't finite and a score below zero, in that order.
- An example's label is checked before its scores.
- A sum of zeros is positive zero, even if they were all negative zero.
- A hidden root is the reason for a refusal only if the categories otherwise form a tree.
