# Notes

## Open questions
None.

## Rules that must always hold
1. A game that keeps the rules is never refused, and gets the answer of a full search to the same depth. The move can be played and is worth the expected score, and the spread is what happens when both sides play their best, so that score is its mean. Pruning never changes this, and nor does a memory, whatever its size and whatever it was used for before.
2. Nothing is rounded and no number overflows, however large the weights or the scores. The probabilities in a spread add up to exactly one.
3. A score outside the limits is reported as an error when the search meets it, and is never used in an answer, in that search or a later one.
4. A memory never hides a fault from the check, which fails with the same error as it would without one.
5. A memory never holds more entries than its capacity.
6. A widening takes effect in full or not at all. Once it has, a score within the new limits is never reported as outside them.
7. `widen_to_fit` and then a search give a full search's answer, in any game, whatever the limits were.
8. A program with no claims or invariants of its own is never refused a release for the package's.
9. A chance event takes room in proportion to its draws and its different outcomes, whatever follows it.

## Other rules
- A draw that weighs 0 can't happen. It isn't followed, so nothing after it is checked, and it's never in a spread.
- Only a score that's used has to be within the limits: that of a finished game, or of a position where the depth runs out.
- With an empty memory and no repeated position, no more are examined than without one.
- What was learned where no line ran out of depth also serves a lesser depth, if that's enough for those lines. A game that ends on the last step hasn't run out, so with a memory `turn` is also asked where the depth ends.
- A search and a check share a memory's entries.
- The entries that a widening keeps are still forgotten oldest first.
