# Notes

## Rules that must always hold
1. Every cell is born, survives or dies by the rule that I chose, and the grid wraps at all four edges.
2. Rewinding shows me exactly what happened, however long it has run. My flip never alters the old history, and the new one begins with one cell changed, and no other.
3. Differences never spread faster than one cell per generation.
4. A change is called healed only when the two grids are identical.
5. What the map says of a cell is exactly what I see if I flip that cell and run that far. It never guesses, and looking at it changes neither history, nor my flip.
6. A game that I bring back is exactly the one that was replaced, and Backspace itself never loses a game.
7. Every challenge is made from a flip that has been run and is known to solve it. No more than 20 flips solve it, and doing nothing never does.
8. I'm told that I solved a challenge exactly when my flip leaves the patch as asked, at the generation asked, unless I've been shown the answer.
9. While I aim at generation 0 with both histories showing, the screen marks the whole "where to look" square and nothing else. Only the cursor and the cell that I last flipped may cover a mark. A cell in that square solves the challenge, and the answer that I'm shown is such a cell.
10. A mark never hides whether a cell is alive, or whether it's in the patch, even without color. Nor does the patch hide which histories a cell is alive in.
11. A hint never moves once it's shown, and the second is a square of 3 by 3 within the first. Asking never changes a challenge's cells, patch, goal or deadline, and never costs me a level.
12. A challenge leaves free play as it was, apart from pausing it and moving the cursor.

## Other rules

### Free play
- A scatter or a wipe makes a grid that fits the window, and is at least 16 by 16. A resize keeps the grid, and a board that's too small for it scrolls with the cursor.
- There's one flip at a time, and it's always made to the old history, so a new flip replaces the last. Rewinding past the flip keeps it, and it happens again on the way forward.
- Changing a neighbor count runs the same start again from generation 0. Taking a preset scatters new cells, at a density that suits it. Cells are drawn only at generation 0. All three drop the flip.
- A replaced game is kept even if the new one has the same cells, but a key that's refused keeps nothing. Bringing one back leaves the speed, the zoom, the choice of history and Tab's choice as they are, and an open map open. With nothing kept, or in a challenge, asking only gives a notice.
- The title's count of live cells, and the cursor's line and color, are about the history that's showing. With both showing, the count is the new history's, and the cursor is about the old one.
- Moving the cursor, wiping, opening the map and listing the keys all pause. Any key closes that list, and does nothing else unless it's `q` or one of the terminal's own, such as Ctrl-C.
- The chart runs from the flip to the present. A bar for several generations shows the largest count, and a healed change stops being squeezed once it's down to half the chart.
- Scatters, challenges and first hints all draw on the same random numbers, which Backspace doesn't turn back.

### The map
- It's about flipping each cell alone, in the old history at the generation on show. It ignores my flip, and the live cells, the title's count and the cursor are the old history's. The chart keeps showing my own flip.
- An outcome is the verdict at the end of the look-ahead, so a change that heals in that very generation has healed. The look-ahead is kept while the map is closed.
- The cells that are worked out are ranked by most cells differing at the end, then latest to heal, then reading order. `n` goes to the best from the last, or from a cell that isn't worked out. `t` counts a cell that heals in one generation too.
- It fills in only while it's on the screen, nearest the cursor first, by king's moves that may cross the edges. A cell that has been begun is finished before the work follows the cursor.
- Meanwhile every key answers within a quarter of a second, in windows up to 200 by 60. At 80 by 24, the map of `--seed 3` at generation 100 is complete within ten seconds.
- Only the last map is remembered. It goes on from where it was whenever the cells, the rule and the look-ahead are the same, even at another generation.
- Space, `r`, `f`, Enter and `v` close it, and then do what they usually do. Other keys keep it open, and it's at once about what's on show.
- `l`, `b`, `n` and `t` only give a notice if the map is closed or there's nowhere to go. In a challenge, so does `m`.
- Its legend fits at 80 by 24. Zoomed out, each kind of cell has one color, alive or not, and those and the cursor's differ even with 16 colors.

### Challenges
- A challenge is on a grid of 27 by 16, with a patch of 3 by 3, and is always shown close up. Level n has its deadline at generation n + 1, up to 12. The level never falls, even under a new rule.
- Odd levels ask for an empty patch and even ones for a live one, where rule 7 allows it. Otherwise the other goal is tried on the same cells, and then other cells. Every preset has challenges at every level. If none is found for a rule, the game says so and changes nothing.
- There's no limit on tries. The panel shows them and the count of flips that work whole, on one line, up to 999,999 tries. Where `6 flips work. Tries: 999` wouldn't fit, it says `6 work. Tries: 1,001`.
- Moving the cursor or asking for a hint goes back to generation 0. Asking also drops the flip and shows both histories, but leaves the cursor where it is, and isn't a try.
- The square of where to look wraps at the edges, and each challenge begins with no hint. The second hint is the middle of the first if any flip there works, and otherwise a corner that holds the flip that the challenge was made from. A later `h` shows it again.
- `a` shows the flip that the challenge was made from, if that's in the square. Otherwise it shows the first flip in the square that works, in the grid's reading order. From then on, any flip that works is called "Answer".
- A challenge starts at half of free play's speed, and the next one keeps the speed of the last. Leaving puts the cursor on free play's flip, or else in the middle.
