# One Cell Changed

A cellular automaton toy for the terminal. Run a grid for a while, rewind, flip a single cell, and watch the difference spread between the old history and the new. A chart shows whether the change heals or takes over.

    stet build
    tmp/main
    tmp/main --seed 3    # the same cells each time, in a window of the same size

It's best in a window of at least 80 by 24, with 256 colors. Nothing is saved.

## Playing
Press Space to run, `r` to rewind, the arrows to aim and `f` to flip. Orange cells are alive only in the new history, blue ones only in the old, and gray ones in both. The shaded square is as far as a difference could have traveled.

Press `c` for a challenge under the current rule: find one flip, at generation 0, that leaves the purple patch alive or empty at a given generation. Each one that you solve makes the next look further ahead, up to 12 generations.

While you aim, a green square marks where to look, and a hint makes it 5 by 5. Each kind of cell has its own characters, so the board can be read without color:

| | Alive | Empty | Alive, in the patch | Empty, in the patch |
|-|-|-|-|-|
| In the square | `▒▒` | `.` | `@@` | `::` |
| Outside it | `██` | blank | `##` | `··` |

| Keys | What they do |
|-|-|
| Space, `r` | Run or pause, and rewind |
| `,` `.` `<` `>` | Go back or forward by 1 generation, and by 10 |
| `g` or Home | Go back to the flip, and from there to the start |
| `-` `+` | Slow down or speed up |
| Arrows | Aim, and with Shift aim faster |
| `f` or Enter, `u` | Flip the cell, and undo the flip |
| `v`, `z` | View the old or the new history alone, and zoom |
| `s`, `[` `]` | Scatter again, and more thinly or thickly |
| `w`, `d` | Wipe the grid, and draw or erase a cell |
| Tab, `0` to `8` | Choose birth or survival, and turn a number of neighbors on or off |
| `p` | Take the next well-known rule |
| `c`, Esc | Start a challenge, and go back to free play |
| `h`, `a` | Get a challenge's hint, and its answer |
| `?`, `q` | List the keys, and quit |

## What's proved
These hold for every grid, rule and flip.

- Every cell follows the rule, and the grid wraps at all four edges.
- After any steps and rewinds, a history's grid is exactly what the rule makes of its start. A flip doesn't alter the old history.
- The new history begins with the chosen cell changed, and no other.
- Differences never spread faster than one cell per generation, and there are none before the flip.
- A change is judged healed exactly when the two grids are identical, and its healing is dated to the first generation in which they were. The count that's charted is zero in just those generations.
- Every challenge has a flip that solves it, and isn't solved by doing nothing. That holds because both cases are run whenever a challenge is made, and one that fails is thrown away.
- A challenge is judged solved exactly when its deadline has come and the player's flip left the patch as asked.
- The square of where to look holds a flip that solves the challenge, with a hint or without.
- While you aim with both histories showing, the characters chosen for a cell are a mark exactly when it's in that square, and they tell whether it's alive and whether it's in the patch. That leaves out the cursor's cell and the one that you flipped. Putting those characters on the screen is only tested.

## What's only tested
- That the keys do what they say, and that the board, the verdict's words and the chart show what was worked out. The board and the verdict are compared with a plain model under random rules.
- The exact number of cells that differ, and when a change has taken over.
- That a challenge is found for each well-known rule, how many flips solve it, and its level.
- The size and shape of the square of where to look, and the legend. The marks' colors were only checked by eye.

Indexes and arithmetic that the compiler can't prove safe are checked as the program runs.
