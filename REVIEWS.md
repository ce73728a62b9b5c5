# Reviews

## 2027-01-06, after the second hint (2287458)
**No bug was found.**

### What was tried
The built program was played on a pseudo-terminal, and its screen was compared with a model written for this review.
- **Challenges:** 780 of them, at levels 1 to 13, under the eight presets and 28 random rules, with color and without. The model ran every flip. The count of flips that work, the square, both hints, a third `h`, the tries, the verdicts and the next level were all right.
- **Free play:** 9,600 random keys in four sizes of window, checking the board, the shade, the title and the verdict after each, and the chart while it had a bar for each generation.
- **The map:** 882 forecasts over the three look-aheads, and one whole map with its whole ranking.
- **Odd input:** a paste, function keys, Alt and Ctrl keys, bytes that aren't UTF-8, the extreme seeds, and 9,000 random keys among resizes, with sides from 1 to 250. Nothing panicked.
- **Size:** 100,000 generations with a flip took 8 s and 16 MB, and a step back was immediate. While a map filled in, the slowest key took 23 ms at 200 by 60, and 88 ms at 500 by 150.

### For the owner to decide
SPEC.md, README.md and NOTES.md allow each of these. All are with `--seed 3` at 80 by 24, unless they say otherwise.
1. **One Alt key can lose both a challenge and free play's flip.** Press `>`, `f`, Space and `c`, and then Alt-f, which some terminals send for Option-Right. The challenge is gone for good, and free play's flip is replaced by a new one. Should Alt keys do nothing?
2. **A drawing can't be brought back.** Press `w`, draw with `d`, and press `s`, which is next to it. The drawing is scattered over, and `u` doesn't restore it. Should it?
3. **Later challenges can be giveaways.** Press `p` three times, for Amoeba, and solve each challenge without hints. At levels 8, 10 and 12, the flips that work are 278, 345 and 324 of the 432, where each odd level has 6. Should a challenge that most flips solve be passed over?
4. **A hint can mark cells that are too far away to matter.** Press `c`: columns 5 to 11 are marked. `h` marks 10 to 14, and `h` again marks 10 to 12. The second hint had such cells in 79 of the 780 challenges. Should hints stay inside the first square?
5. **NOTES.md's two open questions are as it describes them.** The second hint was a corner, and not the middle that the ticket asks for, in 272 of the 780. With `--seed 24`, `c`, `h`, `h` and `a` show 7,13, which the second hint had just unmarked.

### What's called proved
README.md said more than the claims do. In a scratch copy, all 180 claims were still proved after these five slips, none of which is in the program:
- Zoomed in, free play draws every cell's characters blank.
- Zoomed in, the map draws every cell red.
- A close-up that scrolls doesn't follow the cursor sideways.
- A tick during a challenge changes free play's zoom and density.
- After some tries, a challenge shows free play's verdict in place of its own.

README.md no longer calls those proved. It also says that the second hint's being a corner is only tested.
