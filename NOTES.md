# Notes

## Rules that must always hold
1. Every cell is born, survives or dies by the rule that I chose, and the grid wraps at all four edges.
2. Rewinding shows me exactly what happened, and my flip never alters the old history.
3. The new history begins with one cell changed, and no other.
4. Differences never spread faster than one cell per generation.
5. A change is called healed only when the two grids are identical.
6. Every challenge is made from a flip that has been run and is known to solve it, and doing nothing never solves one.
7. I'm told that I solved a challenge exactly when my flip leaves the patch as asked, at the generation asked, unless I've been shown the answer.
8. While I aim at generation 0 with both histories showing, the screen marks the whole "where to look" square and nothing else, and a cell in that square solves the challenge. Only the cursor and the cell that I last flipped may cover a mark.
9. A mark never hides whether a cell is alive, or whether it's in the patch, even without color. Nor does the patch hide which histories a cell is alive in.
10. What the map says of a cell is exactly what I see if I flip that cell and run that far. It never guesses.
11. Looking at the map changes neither history, nor my flip.
12. A challenge leaves free play as it was, apart from pausing it and moving the cursor.
13. The second hint is a square of 3 by 3 within the first, and never moves once it's shown.
14. Asking for hints never changes a challenge's cells, patch, goal or deadline, and never costs me a level.
15. A game that I bring back is exactly the one that was replaced, and Backspace itself never loses a game.
16. No more than 20 flips solve any challenge.
17. The answer that I'm shown works, and is in the square of where to look.

## Other rules
- A scatter or a wipe makes a grid that fits the window, and is at least 16 by 16. A resize keeps the grid, and a board that's too small for it scrolls with the cursor.
- There's one flip at a time, and it's always made to the old history. A new flip replaces the last, and starts both histories running.
- Rewinding past the flip keeps it, and it happens again on the way forward.
- A history can be rewound to its start however long it has run.
- Changing a neighbor count runs the same start again from generation 0. Taking a preset scatters new cells, at a density that suits it. Both drop the flip.
- Cells are drawn only at generation 0, and drawing drops the flip.
- `s`, `[`, `]`, `w`, `d`, `p` and a digit each keep the game that they replace, even if the new one has the same cells. A key that's refused keeps nothing. When there would be too many, the oldest is dropped, even if it's one that Backspace left.
- Backspace brings back a game's grid, rule, both histories, flip, generation, density and cursor. The speed, the zoom, the choice of history and Tab's choice stay as they are, and an open map stays open. The random numbers go on, so the next scatter is a new one.
- With nothing kept, or in a challenge, Backspace only gives a notice. Ctrl-H counts as Backspace, since some terminals send that for it.
- The title's count of live cells, and the cursor's line and color, are about the history that's showing. With both showing, the count is the new history's, and the cursor is about the old one, which is the one that a flip changes.
- Moving the cursor pauses. In a challenge it also goes back to generation 0.
- A wipe pauses, and so does listing the keys. Any key closes that list, and does nothing else unless it's `q` or one of the terminal's own, such as Ctrl-C.
- A key that's held with Alt does nothing, except close that list. That goes for `q` and Ctrl-C too. Alt-Esc is the exception, since a terminal sends it as Esc twice.
- A change has taken over while at least 12 of the grid's 16 regions, 4 by 4, hold a difference, however few cells that is.
- The chart runs from the flip to the present. A bar for several generations shows the largest count, and a healed change stops being squeezed once it's down to half the chart.
- A challenge is on a grid of 27 by 16, with a patch of 3 by 3. Level n has its deadline at generation n + 1, up to 12. Odd levels ask for an empty patch and even ones for a live one, where the grid allows it.
- A challenge that more than 20 flips solve is passed over, for the other goal on the same cells, or else for other cells. Every preset has challenges at every level.
- A patch is alive if at least one of its cells is.
- A challenge's flip is made at generation 0. Its verdict is about the new history, whichever is showing.
- Any flip that works solves a challenge, and there's no limit on tries. Solving it raises the level, even after a hint, but not after the answer was shown, when any flip that works is called "Answer". The level never falls, even under a new rule.
- The panel shows the count of flips that work and the tries whole, on one line, up to 999,999 tries. Where `6 flips work. Tries: 999` wouldn't fit, it says `6 work. Tries: 1,001`.
- The "where to look" square is every cell near enough to affect the patch by the deadline. A hint replaces it with a square of 5 by 5, and a second hint with one of 3 by 3, which any later `h` shows again. All three wrap at the edges, and a hint may mark cells that are too far away to matter. A hint stays for the rest of its challenge, and each new challenge begins with none.
- The second hint drops the first's outer ring, if any flip in the nine cells that are left works. Otherwise it's a corner of the first that holds the flip that the challenge was made from. It uses no random numbers, so it doesn't change the challenges that follow.
- `a` shows the flip that the challenge was made from, if that's in the square as my hints have left it. Otherwise it shows the first flip in the square that works, in the grid's reading order, even where the square wraps.
- Asking for any hint drops the flip, goes back to generation 0 and shows both histories. The cursor stays where it is, and it doesn't count as a try.
- If no challenge is found for a rule, the game says so and changes nothing. A challenge is always shown close up.
- A challenge starts at half of free play's speed, and the next one keeps the speed of the last. Esc brings back free play's speed, its choice of history and its map, which isn't worked on meanwhile. Challenges and scatters draw on the same random numbers.
- Leaving a challenge puts the cursor on free play's flip, or else in the middle.
- Without color, the game starts zoomed in, where each kind of cell has its own glyph.

## The map's rules
- Opening the map pauses. It's about flipping each cell alone, in the old history at the generation on show. It ignores my flip, and the live cells, the title's count and the cursor are the old history's. The chart keeps showing my own flip.
- An outcome is the verdict at the end of the look-ahead, so a change that heals in that very generation has healed. The look-ahead goes from 100 to 400 to 25, and is kept while the map is closed.
- The cells that are worked out are ranked by most cells differing at the end, then latest to heal, then reading order. `n` goes to the best from the last, or from a cell that isn't worked out. `t` counts a cell that heals in one generation too. With nowhere to go, `b`, `n` and `t` give a notice.
- The map fills in only while it's open, nearest the cursor first, by king's moves that may cross the edges. A cell that has been begun is finished before the work follows the cursor.
- Meanwhile every key answers within a quarter of a second, in windows up to 200 by 60. At 80 by 24, the map of `--seed 3` at generation 100 is complete within ten seconds.
- Only the last map is remembered. It goes on from where it was whenever the cells, the rule and the look-ahead are the same, even at another generation.
- Space, `r`, `f`, Enter and `v` close the map, and then do what they usually do. Other keys keep it open, and it's at once about what's on show. `u` still undoes my flip, and `g` still goes back to it.
- With the map closed, `l`, `b`, `n` and `t` only give a notice. In a challenge, so does `m`.
- The legend fits at 80 by 24. The overview has one color for each kind of cell, alive or not, and those and the cursor's differ even with 16 colors. In the close-up, a cell's characters alone tell its kind and whether it's alive, except that the cursor covers its cell.
