# Notes

## Open questions
None.

## Rules that must always hold
1. Pruning never changes the value that a full search to the same depth would give.
2. The move that I'm told to play is one that I can play, and is worth the score that I'm told.
3. The probabilities in a spread add up to exactly one.
4. The spread is what really happens when both sides play their best, so its mean is the expected score.
5. A score outside the limits is reported as an error when the search meets it, and is never used in an answer, in that search or a later one.
6. A game that keeps the rules is never refused.
7. Nothing is rounded and no number overflows, however large the weights or the scores.
8. In a game that keeps the rules, a memory never changes the move, the expected score or the spread, whatever its size and whatever it was used for before.
9. A memory never hides a fault from the check, which fails with the same error as it would without one.
10. A memory never holds more entries than I allowed.
11. Once a memory is widened, a score within its new limits is never reported as outside them.
12. A refused widening leaves the memory just as it was.
13. The way that README.md shows for unknown limits ends with a full search's answer, in any game.
14. A program with no claims or invariants of its own is never refused a release for the package's. So a function with a `proved require` is `internal` and not `pub`, and no loop or recursion needs a claim to show that it ends.
15. A chance event takes room in proportion to its draws and its different outcomes, whatever follows it.

## Other rules
- The search reports only the faults that it meets, and trusts the limits where it skips. The check finds them all.
- A chance event takes one step of depth, just as a move does.
- A line too long for the stack is a panic. That's a limit, which README.md states.
- Of equally good moves, each side takes the first that's listed. That also decides the spread, since equal moves can have different spreads.
- A draw that weighs 0 can't happen. It isn't followed, so nothing after it is checked, and it's never in a spread.
- Only a score that's used has to be within the limits: that of a finished game, or of a position where the depth runs out.
- With an empty memory and no repeated position, no more are examined than without one.
- A position whose search was cut short is searched in full if what it learned doesn't settle a later visit.
- If no line examined below a position ran out of depth, what was learned there serves every depth that's enough for those lines, even a lesser one. A game that ends on the last step hasn't run out, so with a memory `turn` is also asked where the depth ends.
- A memory forgets nothing until it's full or widened. A search and a check share its entries.
- A widening frees the room of each entry that it empties, and the rest keep their order of age.
