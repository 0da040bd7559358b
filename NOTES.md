# Notes

## Open questions
- **Must a score outside the limits be reported even where pruning skips it?** A search can't both skip a position and read its score. So `search` reports a bad score in any position that it examines, and trusts the limits for the rest. If a skipped score breaks them, the answer is the one that any allowed score there would give, which may not be what the score as it's written would give. `check` skips nothing, and is there to test a game's limits.
- **Does a chance event use up depth?** Here it does, just as a move does. Otherwise a game with "roll again on a six" would never reach the bottom of a search.
- **Must a search go deeper than the stack allows?** The spec sets no limit on the depth, but `search` and `check` are recursive. A line of 50,000 chance events is answered, and one of 100,000 runs out of stack, which is a panic. So does a huge depth that's meant as "to the end", in a game that can repeat. The alternatives are an error beyond some stated depth, or a stack on the heap, which would answer those long lines but let an endless one fill the memory.

## Rules that must always hold
1. Pruning never changes the value that a full search to the same depth would give.
2. The move that I'm told to play is one that I can play, and is worth the score that I'm told.
3. The probabilities in a spread add up to exactly one.
4. The spread is what really happens when both sides play their best, so its mean is the expected score.
5. A score outside the limits is reported as an error when the search meets it, and is never used in an answer.
6. A game that keeps the rules is never refused.
7. Nothing is rounded and no number overflows, however large the weights or the scores.

## Other rules
- Of equally good moves, each side takes the first that's listed. That also decides the spread, since equal moves can have different spreads.
- A draw that weighs 0 can't happen. It isn't followed, so nothing after it is checked, and it's never in a spread.
- Only a score that's used has to be within the limits: that of a finished game, or of a position where the depth runs out.
