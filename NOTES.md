# Notes

## Open questions about the spec
- **When is the evidence "divided"?** We take it to be when no child clears the threshold, or when
  the best children tie after adjustment. If two children clear it and one is ahead, that one is
  taken. Stopping whenever two clear it would break rule 4, since a higher threshold could knock
  one of them out and so go deeper. Note that adjustment can itself make a tie, when it pools two
  children with a parent that they both outscored.
- **Does a score that equals the threshold clear it?** We say no: it has to be above. That way
  there is a lowest threshold within any allowance.
- **Is an answer that's more specific than its label an error?** We say yes. Only the label and
  its ancestors are correct, so "terrier" is wrong for an example that's labeled "dog".

## Rules that must always hold
1. After adjustment, no child outscores its parent.
2. Scores that were already consistent stay unchanged.
3. No smaller squared adjustment would have made the scores consistent.
4. Raising the threshold only ever moves an answer toward the root.
5. An answer goes as deep as the evidence supports, and no deeper.
6. The error count for my examples is exact, with an ancestor counted as correct.
7. The chosen threshold stays within my allowance, and no threshold within it is more specific.
