# Reviews

## 2027-01-07, of a7497d5

### What I tried
I called the package from new projects, as a user would.
- **Answers.** I made 360,000 calls on 6,000 random games, and compared them with exact arithmetic in Python. They mixed searches, checks, widenings and `clear`, with ties, loops, faults, capacities from 0 up, and the largest scores and weights. No move, value, spread, float or error was wrong.
- **Size and time.** I ran Pig, Pot, Coins, Reroll and Connect Four at growing depths, lines of 50,000 steps, 150 widenings in a row, and a widening of a full memory.
- **Shipping.** I ran `stet release` on programs for seven games, and on some of them with the package as it was before each of the last two tickets. I gave a memory 17 kinds of position.

### Bugs, worst first
1. **An ordinary program can't be released, even one that uses no memory.**
   - Input: in a new project, add the package, copy Pig from tests/dice.tests, print `lookahead.search(Pig {}, 6, Limits { lowest: -200, highest: 200 }).expected_score`, and run `stet release`.
   - Right answer: a released program that prints 305/54. That's what the package gave at a60f38e, before it had a memory, and that ticket says "Programs that use no memory work unchanged".
   - What it did: after a minute, "release: FAILED: 2 claims aren't proved", at the package's explore.stet:187 and 256. Nothing is built, and the message names no line of the game. It was refused before the widening ticket too.
   - A plain `search` of Connect Four, with a u64 for each side's pieces, was also released at a60f38e and is refused now. Pig is released if its arithmetic wraps (`+%`), but that didn't rescue Connect Four, which was still refused at proofs/choices.stet:99.
   - The two cases that README.md already named are still there. Pig with `search_with` and Pot with `check_with` are refused, and so is a card game with `search_with` whose deck is a List of counts. Reroll with `check_with` is refused under `must terminate`. `stet build` isn't affected.
2. **A few hundred coin tosses take minutes and gigabytes.**
   - Input: `search_with(Coins { tosses_left: 600 }, 600, edit memory)`, in an empty memory with limits 0 to 600 and room for 1,000,000 entries, built by `stet build`.
   - Right answer: 300, with 601 outcomes, in seconds. The memory's ticket says that the work grows with the different pairs of position and depth left, and there are 180,901. A few lines of Python that visit each of them get the same exact spread in 2 s.
   - What it did: it answered 300, after 144 s, and took 6.2 GB. 200 tosses took 2 s, and 400 took 33 s and 1.6 GB. So 9 times the pairs take 70 times as long.

### For the owner to decide
Each of these follows from a rule that's written down, but could hurt a user.
1. **Widening only when a search fails, as README.md shows, can give the wrong move with no error.** A search trusts the limits where it skips, and the example widens them only as far as the score that was reported.
   - Search Pot with a pot of 11, at depth 12, with limits 0 to 10. It fails on the score 11. Widen to 0 to 11, and it gives stop, for 11. With limits that fit the game, rolling is worth 103951/7776, or about 13.4.
   - From an empty pot, widening after each failure ends at 0 to 24, with 189307/23328. The true value is 379291/46656.
   - The ticket is for a user who "can't know the limits beforehand". Should the example widen until `check_with` passes, and only then search? That is proved to give the true answer.
2. **A memory can turn an instant search into minutes.** NOTES.md says that a position whose search was cut short is searched in full on a later visit, but README.md doesn't warn of the cost.
   - The opponent chooses between two turns of the player's. In the first the player can take 8 or go to R, and in the second take 6 or go to R. At R the opponent can end with 7, end with 5, or start rolling a die for ever, where each run of rolls is a different position. The limits are 0 to 10, and the depth is 13.
   - `search` examines 10 positions. `search_with`, with room for 1,000,000, examines 72,559,421 in 64 s, for the same answer. I built that game for the purpose. In Connect Four a memory examined fewer positions, though it took three to six times as long.
3. **The list of positions that a memory refuses is incomplete,** in README.md and NOTES.md. One that holds a Deque, a Heap, a `random.Rng` or a function is refused too. It's a clear error when the program is built.
