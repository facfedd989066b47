# Reviews

## 2027-01-08, of f3392a4
**No bug was found.**

### What I tried
All of it ran in built programs that had added the package, as a user's would.
- 20,000 random trees of up to 45 categories, against a separate model in exact fractions. They had
  shuffled orders, odd names, hidden categories, whole lists and both fillings. The scores had many
  ties, last-bit differences, and the smallest and largest floats. All 800,000 reconciled lists,
  answers, reports and chosen thresholds agreed, with no tolerance.
- 27,000 ways to describe three categories, with duplicates, cycles, unknown parents and hidden
  roots. The right ones were accepted. Each refusal of scores, pairs or a label gave the right
  reason.
- A chain of 200,000 categories, with scores built from a known answer, which came back exactly.
- Six shapes of tree, in three orders, with six kinds of score. The slowest call took 0.2 s on
  200,000 categories, and 1.5 s on 800,000. Calibrating on 2 million examples took 0.1 s or less.
- The hidden-category ticket's answers, and README's examples, by slow/as_a_dependency.sh.

### For the owner to decide
None of these breaks the spec, but each could hurt a user.
1. **The allowance is optimistic when there are few examples.** README warns that new inputs may do
   worse, but not by how much. On a simulated classifier with `:rate(0.05)`, the chosen threshold's
   error on new inputs averaged 9.6% with 20 examples, 5.9% with 100 and 5.1% with 1,000. Should
   README give such figures, or `calibrate` offer a margin?
2. **A few pairs on a large tree are slow in bulk.** README says that the time goes by the tree's
   size. With five pairs on 200,000 categories, 1,000 examples took 5 to 6 s, so 50,000 would take
   about five minutes. On 20,000 categories it would be 18 s. Is that fast enough?
3. **An example keeps the hidden marks of the tree that made it.** Take the ticket's list 1, 0.25,
   0.75, 0.25, 0.625, 0.125, 0.375, 0.25, labeled poodle, at threshold 0.5. An example made before
   terrier was hidden still reports an error, though the new tree answers dog, which is correct.
   README says that you can drop the scores, but you need them to make the example again. Is the
   line about this under "What's proved" enough warning?
4. **A chosen threshold of negative infinity doesn't survive as plain text.** It prints as
   `-Infinity`, for which `to_float` returns none. It does survive Stet's JSON, as a string. Should
   README say how to save a threshold?

I also saw the behavior that the owner has already settled: a NaN threshold or an allowance that's
out of range panics in the caller, and a tie that adjusting made stops an answer.

## 2027-01-08, of 58d8282
**No bug was found.** This second review looked where the one above didn't.

### What I tried
- Rounding, exhaustively: every tree of up to five categories, with every way to give or leave out
  scores from five sets of four floats. They were neighbors at 0, 2^-1021, 1 and the largest float,
  and a set whose sums fall halfway between floats. Hidden marks, labels and thresholds were random.
  All 625,766 cases agreed with a separate exact model, in scores, answer and chosen threshold.
- The same cases built for JavaScript and for Wasm. Both matched the native build bit for bit, and
  both handled a chain of 200,000 categories.
- Every rate with four decimal places, on 3,003 counts of up to 4 billion, against integer
  arithmetic. Also 54,432 calibrations on tied zeros of both signs, and on the extreme floats.
- Whether whole lists kept their answers and speed through both tickets, against cf0fe37 and
  47ea97b. The answers were the same. Pairs added 3% to the instructions run, and hiding 0.01%.
- Brooms, spiders, binomial trees, chains and chains of stars, with 200-byte names and scores chosen
  to make the exact sums long. The slowest answer took 0.34 s on 400,000 categories.
- One tree shared by several cores, which changed no result, and a million examples and refusals in
  a row, which leaked no memory. A caller can't edit a tree or forge an example.
- Categories and reports through JSON, the demo, and `stet release`, which all work.

### For the owner to decide
None of these breaks the spec. The names are from the ticket's tree.
1. **Rounding a chosen threshold down can break the allowance badly.** The threshold is exactly the
   score of a mistake, and with votes, many examples share that score. Take 100 examples with the
   one pair Norfolk 1/3, of which 34 are labeled Norfolk and 66 tabby. `:rate(0.05)` chooses
   0.3333333333333333, with no errors, but 0.333333 makes 66. Should README say to save every digit,
   or to round up?
2. **A log probability of negative infinity is refused,** so one class with probability 0 fails the
   whole call. README says that infinities are refused. Should it also say to leave those classes
   out, and give the rest as pairs with `:highest`?
3. **Examples can't be saved.** `Example` has no JSON or bytes form. README says that you can drop
   the scores, but you need them to calibrate again in a later run. Should it have one?
