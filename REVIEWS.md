# Reviews

The questions that these two reviews put to the owner are closed. NOTES.md and README.md say what holds now.

## 2027-01-06, after the second hint (2287458)
**No bug was found.**

### What was tried
The built program was played on a pseudo-terminal, and its screen was compared with a model written for this review.
- **Challenges:** 780 of them, at levels 1 to 13, under the eight presets and 28 random rules, with color and without. The model ran every flip. The count of flips that work, the square, both hints, a third `h`, the tries, the verdicts and the next level were all right.
- **Free play:** 9,600 random keys in four sizes of window, checking the board, the shade, the title and the verdict after each, and the chart while it had a bar for each generation.
- **The map:** 882 forecasts over the three look-aheads, and one whole map with its whole ranking.
- **Odd input:** a paste, function keys, Alt and Ctrl keys, bytes that aren't UTF-8, the extreme seeds, and 9,000 random keys among resizes, with sides from 1 to 250. Nothing panicked.
- **Size:** 100,000 generations with a flip took 8 s and 16 MB, and a step back was immediate. While a map filled in, the slowest key took 23 ms at 200 by 60, and 88 ms at 500 by 150.

### For the owner to decide
SPEC.md, README.md and NOTES.md allow each of these. All are with `--seed 3` at 80 by 24, unless they say otherwise.
1. **One Alt key can lose both a challenge and free play's flip.** Press `>`, `f`, Space and `c`, and then Alt-f, which some terminals send for Option-Right. The challenge is gone for good, and free play's flip is replaced by a new one. Should Alt keys do nothing?
2. **A drawing can't be brought back.** Press `w`, draw with `d`, and press `s`, which is next to it. The drawing is scattered over, and `u` doesn't restore it. Should it?
3. **Later challenges can be giveaways.** Press `p` three times, for Amoeba, and solve each challenge without hints. At levels 8, 10 and 12, the flips that work are 278, 345 and 324 of the 432, where each odd level has 6. Should a challenge that most flips solve be passed over?
4. **A hint can mark cells that are too far away to matter.** Press `c`: columns 5 to 11 are marked. `h` marks 10 to 14, and `h` again marks 10 to 12. The second hint had such cells in 79 of the 780 challenges. Should hints stay inside the first square?
5. **NOTES.md's two open questions are as it describes them.** The second hint was a corner, and not the middle that the ticket asks for, in 272 of the 780. With `--seed 24`, `c`, `h`, `h` and `a` show 7,13, which the second hint had just unmarked.

### What's called proved
README.md said more than the claims do. In a scratch copy, all 180 claims were still proved after these five slips, none of which is in the program:
- Zoomed in, free play draws every cell's characters blank.
- Zoomed in, the map draws every cell red.
- A close-up that scrolls doesn't follow the cursor sideways.
- A tick during a challenge changes free play's zoom and density.
- After some tries, a challenge shows free play's verdict in place of its own.

README.md no longer calls those proved. It also says that the second hint's being a corner is only tested.

## 2027-01-06, a second look (e3d6241)
**No bug was found.**

### What was tried
The built program was played on a pseudo-terminal and in tmux, in ways that the first review doesn't list.
- **The real clock:** running and rewinding kept to all five speeds at 80 by 24, and to the fastest three at 200 by 60 and 320 by 90. Holding a key didn't stall a run. After a key was held for 3 s while a map filled in at 200 by 60, the next one answered in 50 ms at most.
- **The chart and the timeline:** 224 screens matched a model, under the eight presets, with rewinds to either side of generations 128 and 256 and of the flip. In 144 there were more generations than bars, and in 106 the change had healed.
- **A challenge in other windows:** 36 scrolled or magnified boards, with no hint, one and two, matched the same board at 80 by 24.
- **Extreme rules:** 58 of them, with no neighbor counts, with all, or one digit away from Life. `c` answered within 0.1 s. For 14 it said that it found no challenge, and for the rest `a` gave an answer.
- **The map:** it fills in nearest the cursor first, across the edges too, and goes on from where it was closed. It was completed for every preset and look-ahead at 80 by 24. At 200 by 60 one took 4 minutes and 7 MB.
- **The terminal:** Ctrl-Z while running, mapping and listing the keys, a resize while suspended, Ctrl-C, four signals, no terminal, a window of 0 by 0, six settings of TERM, and the key codes of rxvt and the Linux console. Nothing panicked or hung.

### For the owner to decide
All are with `--seed 3` at 80 by 24, unless they say otherwise. The first review's questions are still open.
1. **An arrow key that arrives in two pieces scatters over the game.** Press `>`, `>`, `f`, `.` and `>`. Then send Right as its Esc and, 80 ms later, its `[C`, as a poor connection might. It's read as Esc and `[`, so both histories are replaced by a thinner scatter, with no way back. A gap of 40 ms is fine. The program can't tell this from typing, so it's another reason to let a scatter be undone, as the first review's second question asks.
2. **The map can take longer than README.md's "a second or two".** It took 1.4 s at generation 100, which is the case that NOTES.md limits to ten seconds. On the opening grid it took 4 s. Under Amoeba it took 7 s, or 28 s when looking ahead by 400. Should README.md say "some seconds"?
3. **A challenge's verdict doesn't say which history it's about.** Press `c`, `f`, `>` and `v`. The old history shows three live cells in the patch, above "Solved: the patch is empty at generation 2." That's true of the new history. Should the line say so?
4. **In a short window, the end of the list of keys can't be read.** At 80 by 18, `?` shows a scroll bar, but Down closes the list, as any key does. README.md recommends 24 rows. Should the arrows scroll it?
