# One Cell Changed

A cellular automaton toy for the terminal. Run a grid for a while, rewind, flip a single cell, and watch the difference spread between the old history and the new. A chart shows whether the change heals or takes over.

    stet build
    tmp/main
    tmp/main --seed 3    # the same cells each time, in a window of the same size

It's best in a window of at least 80 by 24, with 256 colors. Nothing is saved.

## Playing
Press Space to run, `r` to rewind, the arrows to aim and `f` to flip. Orange cells are alive only in the new history, blue ones only in the old, and gray ones in both. The shaded square is as far as a difference could have traveled. The cursor is green on a live cell and pink on an empty one, or `[]` when zoomed in.

If a stray key scatters over your game, press Backspace. The last 20 games that `s`, `[`, `]`, `w`, `d`, `p` or a digit replaced are kept, and Backspace brings back the newest, paused. The game that it leaves becomes the oldest, so pressing on comes round to it again.

Press `m` for a map of what flipping each cell would come to, 100 generations later. It fills in around the cursor, in some seconds at 80 by 24 and in some minutes at 200 by 60. The line below the board is about the cursor's cell.

| | Heals in one | Heals later | Still apart | Taken over | Not worked out |
|-|-|-|-|-|-|
| Color | black | blue | orange | red | gray |
| Zoomed in, empty | `.` | `o` | `+` | `X` | `?` |
| Zoomed in, alive | `.█` | `o█` | `+█` | `X█` | `?█` |

Press `c` for a challenge under the current rule: find one flip, at generation 0, that leaves the purple patch alive or empty at a given generation. Each one that you solve makes the next look further ahead, up to 12 generations. No more than 20 flips solve any of them.

While you aim, a green square marks where to look, and a hint makes it 5 by 5. Asking again gives a closer hint of 3 by 3: the middle of the first or, if no flip there works, a corner of it where one does. Hints never cost you a level, and the answer that `a` shows is always in the square that they've left.

Each kind of cell has its own characters, so the board can be read without color:

| | Alive | Empty | Alive, in the patch | Empty, in the patch |
|-|-|-|-|-|
| In the square | `▒▒` | `.` | `@@` | `::` |
| Outside it | `██` | blank | `##` | `··` |

A cell that's alive only in the new history is `++`, or `#+` in the patch. One that's alive only in the old is `--`, or `·-` in the patch.

| Keys | What they do |
|-|-|
| Space, `r` | Run or pause, and rewind |
| `,` `.` `<` `>` | Go back or forward by 1 generation, and by 10 |
| `g` or Home | Go back to the flip, and from there to the start |
| `-` `+` | Slow down or speed up |
| Arrows | Aim, and with Shift aim faster |
| `f` or Enter, `u` | Flip the cell, and undo the flip |
| `v`, `z` | View the old or the new history alone, and zoom |
| `m`, `l` | Open or close the map, and look ahead by 100, 400 or 25 generations |
| `b`, `n`, `t` | Go to the map's best flip, the next best, and the slowest to heal |
| `s`, `[` `]` | Scatter again, and more thinly or thickly |
| `w`, `d` | Wipe the grid, and draw or erase a cell |
| Tab, `0` to `8` | Choose birth or survival, and turn a number of neighbors on or off |
| `p` | Take the next well-known rule |
| Backspace | Bring back a game that was replaced |
| `c`, Esc | Start a challenge, and go back to free play |
| `h` | Get a challenge's hint, and ask again for a closer one |
| `a` | Show a challenge's answer |
| `?`, `q` | List the keys, and quit |

A key that's held with Alt does nothing, except close the list of keys. Terminals send it as Esc and that key, so an Esc that's followed by another key within 50 ms may count as Alt. Alt-Esc can't be told from Esc pressed twice.

## What's proved
These hold for every grid, rule and flip. They're about what the game works out. Which action a key stands for is only tested. So is the way that results reach the screen, except where a rule says more.

**The histories**
- Every cell follows the rule, and the grid wraps at all four edges.
- After any steps and rewinds, a history's grid is exactly what the rule makes of its start. A flip doesn't alter the old history.
- The new history begins with the chosen cell changed, and no other.
- Differences never spread faster than one cell per generation, and there are none before the flip.
- The count that's kept for each generation is exactly the number of cells that differed.
- A change is judged healed exactly when the two grids are identical, and just then its verdict says "Healed". Its healing is dated to the first generation in which they were identical.
- A change is judged to have taken over exactly while at least 12 of the grid's 16 regions hold a difference. With fewer, the number of regions is right.

**The map**
- An outcome on the map is the verdict of any game that flips that cell and runs that far, with the same generation of healing or the same count of cells. Further work never changes it. That the map gets completed, and in what order, is only tested.
- After every action, an open map is about the old history's present cells and its rule, and the game is paused while it's on the screen.
- Opening or closing it with `m`, working on it, changing its look-ahead and going to a ranked flip change neither history, nor the flip.
- The last map is kept until one is needed for other cells, another rule or another look-ahead.
- The best flip, the next one and the slowest to heal are found by the ranking: most cells differing, then latest to heal, then reading order. That the cursor goes there is only tested.

**Challenges**
- Every challenge has a flip that solves it, and isn't solved by doing nothing. That holds because both cases are run whenever a challenge is made, and one that fails is thrown away. That one is found at all is only tested.
- No more than 20 flips solve a challenge, and its count of the flips that work is exact. That the panel shows that count is only tested.
- A challenge is 27 by 16, and has the rule of free play. Level n has its deadline at generation n + 1, up to 12.
- A challenge is judged solved exactly when its deadline has come and your flip left the patch as asked. Just then its verdict says "Solved", unless the answer has been shown.
- It earns one level when it's run to its deadline and solved before its answer has been shown, and in no other way. Leaving it or skipping it doesn't change the level, and a level is never lost.
- The square of where to look is exactly the cells near enough to affect the patch in time. After one hint it's a square of 5 by 5, and after more it's one of 3 by 3 within that. Each of the three holds a flip that solves the challenge.
- The second hint is the middle of the first exactly when a flip there works. That it's otherwise a corner is only tested.
- The answer that you're shown solves the challenge, is in the square of where to look, and is flipped at the cursor. Which one it is, when several are, is only tested.
- A challenge begins with no hint, and neither hint moves once it's shown.
- Asking for a hint changes nothing of a challenge's cells, patch, goal or deadline, and costs neither a try nor a level. It drops the flip, pauses at generation 0 with both histories showing, and leaves the cursor where it is.

**Your actions, and the clock**
- The cursor stays on the grid. Moving it pauses, and in a challenge goes back to generation 0.
- A tick of the clock moves time by one generation, forward while running and back while rewinding, and stops at the start or a deadline. It doesn't move while paused.
- A flip is made at the cursor: in the present in free play, and at generation 0 in a challenge. An undo removes it.
- In free play, only a digit, a preset or bringing back a game changes the rule. A digit changes one neighbor count, and runs the same start again.
- Free play's starting cells change only when you set it up, as by scattering, wiping or drawing, or bring back a game. Its flip changes only then, or when you flip or undo.
- Free play's histories, speed, choice of history and map are the same after a challenge as before it. Nothing that you do in a challenge changes free play's zoom or density.

**Bringing back a game**
- Each way of setting up that replaces free play's game keeps it as the newest, with both histories, its density and its cursor. Only the oldest of 20 is dropped for it. Nothing else changes the kept games, except bringing one back.
- The game that's brought back is exactly the newest that was kept, and is paused. The one that it leaves becomes the oldest, so none is lost. The speed, the zoom and the choice of history stay, and an open map stays open.
- With nothing kept, or in a challenge, asking gives a notice, and changes neither the game nor the kept ones.

**The board and the chart**
- Zoomed out, when the grid fits the window, a cell is only ever drawn in its place and in its own color. That color tells which of the histories on show it's alive in or, on the map, its kind of outcome.
- The rows and columns that are chosen for a board that scrolls skip none. That it follows the cursor is only tested.
- In a challenge with both histories showing, a cell's characters tell which histories it's alive in, and whether it's in the patch.
- While you aim there, a cell has a mark exactly when it's in the square of where to look, unless it's the one that you flipped.
- On the map, zoomed in, a cell's characters tell its kind of outcome and whether it's alive.
- Each of the chart's bars stands for some generation's count of differences, so none is zero unless the grids have been identical. That a bar for several generations takes the largest is only tested.

The rules about cells leave out the cursor's. The rest of the zoomed-in board is only tested, including all its colors and free play's characters. So is which of the map's five kinds an outcome belongs to.

## What's only tested
- The screen of free play: the board, the title, the verdict and the chart are compared with a plain model after each move. That's done on the grid that the game opens on, and on grids of up to 9 by 9 under random rules, in the overview and the close-up, scrolled and magnified.
- A challenge's board and verdict are compared with the same model, for a row of flips in each of four challenges. The marks are read from the screen at levels 1 to 11, and in random challenges.
- The map's board, legend and line are compared with the same model on small grids, and with known answers at 80 by 24. Which keys close it, its notices and its three look-aheads are tested too.
- That a key with Alt does nothing, for every ASCII key but Esc, and for the arrows and Home. That the count of flips that work and up to 999,999 tries fit the panel.
- The built program is timed: a whole map at 80 by 24, and the average key while a map fills in at 200 by 60.
- That the colors can be told apart, and that the cells have the hues that are named above, on a terminal with 256 colors. The map's hues aren't tested, only that they differ. With 16, only that they stay different is tested, and the shade of a flip's reach shows only when zoomed in. With none, the characters are tested.
- What each key does beyond the above, such as how far it moves in time, the speeds, the presets and the size of a new grid.
- That a challenge is found for each well-known rule at levels 1 to 13, and which goal it has.
- The shade of a flip's reach, the heights of the chart's bars, the timeline and the legend.

## What's checked as it runs
Indexes, arithmetic and the functions' requirements are checked as the program runs, wherever the compiler can't prove them safe. The proofs don't say that those checks never fail. The tests try random keys and window sizes to look for one that does.
