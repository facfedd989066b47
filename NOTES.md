# Notes

## Open questions about the spec
- **When is the evidence "divided"?** We take it to be when no child clears the threshold, or when
  the best children tie after adjustment. If two children clear it and one is ahead, that one is
  taken. Stopping whenever two clear it would break rule 4, since a higher threshold could knock
  one of them out and so go deeper. So at a threshold of 0.5, a terrier at 0.91 is chosen over one
  at 0.90. The alternative is to ask for a fixed lead over the runner-up, which would keep rule 4.
- **Should a tie that the adjustment made stop an answer?** We say yes. A parent at 0 with children
  at 0.99 and 0.5 becomes 0.497 for all three, and no threshold then gives either child. The
  alternative is to break such a tie by the scores that were given.
- **Does a score that equals the threshold clear it?** We say no: it has to be above. That way
  there is a lowest threshold within any allowance.
- **Is an answer that's more specific than its label an error?** We say yes. Only the label and
  its ancestors are correct, so "terrier" is wrong for an example that's labeled "dog".

## Rules that must always hold
1. After adjustment, no child outscores its parent.
2. Scores that were already consistent stay unchanged.
3. No smaller squared adjustment would have made the scores consistent.
4. Raising the threshold only ever moves an answer toward the root.
5. An answer goes as deep as the evidence supports, and no deeper.
6. The error count for my examples is exact, with an ancestor counted as correct.
7. The chosen threshold stays within my allowance, and no threshold within it is more specific.
