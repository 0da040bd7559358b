# Reviews

## 2027-01-07, of a7497d5

### What I tried
I called the package from new projects, as a user would.
- **Answers.** I made 360,000 calls on 6,000 random games, and compared them with exact arithmetic in Python. They mixed searches, checks, widenings and `clear`, with ties, loops, faults, capacities from 0 up, and the largest scores and weights. No move, value, spread, float or error was wrong.
- **Size and time.** I ran Pig, Pot, Coins, Reroll and Connect Four at growing depths, lines of 50,000 steps, 150 widenings in a row, and a widening of a full memory.
- **Shipping.** I ran `stet release` on programs for seven games, and on some of them with the package as it was before each of the last two tickets. I gave a memory 17 kinds of position.

### Bugs, worst first
1. **An ordinary program can't be released, even one that uses no memory.**
   - Input: in a new project, add the package, copy Pig from tests/dice.tests, print `lookahead.search(Pig {}, 6, Limits { lowest: -200, highest: 200 }).expected_score`, and run `stet release`.
   - Right answer: a released program that prints 305/54. That's what the package gave at a60f38e, before it had a memory, and that ticket says "Programs that use no memory work unchanged".
   - What it did: after a minute, "release: FAILED: 2 claims aren't proved", at the package's explore.stet:187 and 256. Nothing is built, and the message names no line of the game. It was refused before the widening ticket too.
   - A plain `search` of Connect Four, with a u64 for each side's pieces, was also released at a60f38e and is refused now. Pig is released if its arithmetic wraps (`+%`), but that didn't rescue Connect Four, which was still refused at proofs/choices.stet:99.
   - The two cases that README.md already named are still there. Pig with `search_with` and Pot with `check_with` are refused, and so is a card game with `search_with` whose deck is a List of counts. Reroll with `check_with` is refused under `must terminate`. `stet build` isn't affected.
2. **A few hundred coin tosses take minutes and gigabytes.**
   - Input: `search_with(Coins { tosses_left: 600 }, 600, edit memory)`, in an empty memory with limits 0 to 600 and room for 1,000,000 entries, built by `stet build`.
   - Right answer: 300, with 601 outcomes, in seconds. The memory's ticket says that the work grows with the different pairs of position and depth left, and there are 180,901. A few lines of Python that visit each of them get the same exact spread in 2 s.
   - What it did: it answered 300, after 144 s, and took 6.2 GB. 200 tosses took 2 s, and 400 took 33 s and 1.6 GB. So 9 times the pairs take 70 times as long.

### For the owner to decide
Each of these follows from a rule that's written down, but could hurt a user.
1. **Widening only when a search fails, as README.md shows, can give the wrong move with no error.** A search trusts the limits where it skips, and the example widens them only as far as the score that was reported.
   - Search Pot with a pot of 11, at depth 12, with limits 0 to 10. It fails on the score 11. Widen to 0 to 11, and it gives stop, for 11. With limits that fit the game, rolling is worth 103951/7776, or about 13.4.
   - From an empty pot, widening after each failure ends at 0 to 24, with 189307/23328. The true value is 379291/46656.
   - The ticket is for a user who "can't know the limits beforehand". Should the example widen until `check_with` passes, and only then search? That is proved to give the true answer.
2. **A memory can turn an instant search into minutes.** NOTES.md says that a position whose search was cut short is searched in full on a later visit, but README.md doesn't warn of the cost.
   - The opponent chooses between two turns of the player's. In the first the player can take 8 or go to R, and in the second take 6 or go to R. At R the opponent can end with 7, end with 5, or start rolling a die for ever, where each run of rolls is a different position. The limits are 0 to 10, and the depth is 13.
   - `search` examines 10 positions. `search_with`, with room for 1,000,000, examines 72,559,421 in 64 s, for the same answer. I built that game for the purpose. In Connect Four a memory examined fewer positions, though it took three to six times as long.
3. **The list of positions that a memory refuses is incomplete,** in README.md and NOTES.md. One that holds a Deque, a Heap, a `random.Rng` or a function is refused too. It's a clear error when the program is built.

## 2027-01-07, of 40445b7

### What I tried
I looked where the review above didn't, again from new projects. The code is the same, so I didn't run its two bugs again. I found no wrong move, value or spread.
- **What a memory keeps.** I made 1,500,000 random searches, checks and widenings on 60,000 small games, and after each that succeeded, asked the earlier searches again. Nothing was forgotten before a widening, best play needed no more searching, and every answer that had passed a check outlasted a widening. One game showed bug 4.
- **Awkward odds and wide spreads.** I timed the secretary problem, a red-and-black card game, raffles, lifetimes and large dice. I ran Pig with the widest limits, and with memories that are too small.
- **Other callers.** I used tasks, parallel loops, a development build, `stet publish`, `stet prove deps` and a library for Python. The package's tests pass as JavaScript, and so do those that run as Wasm. I tried moves and draws that are texts, floats or `()`, and a position that holds a Fraction.

### Bugs, worst first
The times are for programs built by `stet build`. None of the first three uses a memory.
1. **Choosing between two moves takes 4 minutes, though each alone takes 3 seconds.**
   - Input: the player buys one raffle ticket or two. A chance event then sells 1 to 50,000 others, each count of weight 1. A second one wins, with the player's tickets as its weight, or loses, with the others as its weight. A win scores 1, and all else 0. `search` at depth 3, with limits 0 to 1.
   - Right answer: two tickets, for about 0.000396, in seconds. Offered only one of the moves, the package takes 2.8 s for either. A full search of both with Python's exact fractions takes 9 s. SPEC.md has pruning there to save work.
   - What it did: it gave that answer after 235 s, with the moves in either order, and examined 300,000 positions. With up to 10,000 others it took 3 s, and with 20,000 it took 18 s.
2. **A search of 7,301 positions, none of them repeated, takes a minute.**
   - Input: each day a machine lasts, with weight 999, or breaks and ends the game, with weight 1. The score is the days that it has lasted. `search` for ten years, at depth 3,650, with limits 0 to 3,650.
   - Right answer: about 973.08, with 3,651 outcomes, in seconds. Python gets the exact mean and spread in 0.2 s. README.md warns that large fractions are slower, but this is about 110 positions a second.
   - What it did: it gave that answer after 63 s. Depth 1,000 took 1.5 s, and 2,000 took 10 s. Rolling two dice until a double six (weights 35 and 1) took 85 s at depth 5,000. This may be akin to the coins above, but it needs no memory, and takes only 39 MB.
3. **Two wide chance events in a row take gigabytes.**
   - Input: draw a number from 1 to 5,000, each of weight 1, and then another. The score is their sum. `search` at depth 2, with limits 0 to 10,000.
   - Right answer: 5,001, with 9,999 outcomes, in megabytes. README.md says that "a chance event with many draws takes memory in proportion to them". Python goes through all the pairs in 14 MB.
   - What it did: it gave that answer, and took 3.4 GB. With 1,000 draws it took 115 MB, and with 3,000 it took 1.1 GB. So 5 times the draws take 29 times the room.
4. **A widening can forget an answer that trusted no limit.** This only costs a little work.
   - Input: with the trees of tests/trees.tests, let `p = player([chance([(1, leaf(0)), (1, player([player([leaf(4)])]))]), leaf(8)])`. In a memory with limits 0 to 10 and room for 1,000,000, search `p` at depth 4, which skips nothing. Then search `player([leaf(5), p])` at depth 3, widen to 0 to 20, and search `p` at depth 4 again.
   - Right answer: 8, with one position examined, as it is without the second search. README.md says that a memory "keeps all that it has learned, except where a search trusted a limit that has moved", and the first search trusted none.
   - What it did: it gave 8, with three examined.

### For the owner to decide
1. **README.md's "50,000 steps fit" holds for a native program, but not for the other things that Stet builds.** I searched a line of chance events with one draw each, and a position of two Ints. In a library called from Python, it ran out of stack at about 10,000 steps, or 7,700 with a memory. As JavaScript it did at 2,000. As Wasm it did at 2,000, or 1,000 with a memory. A plain `stet test` passes at those depths, so a user's tests won't warn them. Should README.md say so?
