# Notes

## Open questions
- **When is a patch "alive"?** Taken as the opposite of empty: at least one of its cells is alive. The other reading is that all of them are.
- **When has a change "taken over"?** The spec only defines healing. Here the grid is cut into 4 by 4 regions, and a change has taken over while at least 12 of the 16 hold a difference.
- **When may a challenge's flip be made?** Only at generation 0, since a flip at the last moment would solve any "alive" challenge.

## Rules that must always hold
1. Every cell is born, survives or dies by the rule that I chose, and the grid wraps at all four edges.
2. Rewinding shows me exactly what happened, and my flip never alters the old history.
3. The new history begins with one cell changed, and no other.
4. Differences never spread faster than one cell per generation.
5. A change is called healed only when the two grids are identical.
6. Every challenge is made from a flip that has been run and is known to solve it, and doing nothing never solves one.
7. I'm told that I solved a challenge exactly when my flip leaves the patch as asked, at the generation asked.
