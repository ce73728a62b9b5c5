# One Cell Changed

One Cell Changed is a toy for the terminal that shows how much one cell can matter in a cellular automaton, such as Conway's Game of Life. You run a grid of cells for a while, rewind it, and flip a single cell. The old history and the new one then advance together, with their disagreements in color, and a chart shows whether the change heals or takes over.

It's best in a window of at least 80 by 24, with 256 colors. It saves nothing.

## A first game
Make your window exactly 80 by 24, and then build and start the program. A seed gives the same cells each time in a window of the same size, and without one you get new cells.

    stet build
    tmp/main --seed 3

1. Press Space, and let the cells run for a few seconds.
2. Press `r` to rewind, and wait until it stops at generation 0.
3. Press `f` to flip the cell under the cursor. Both histories start running, and the difference spreads.
4. Press `g` to go back to the flip, and then `>` to look 10 generations past it.

The line below the board now says:

    Still apart: 75 cells differ, in 4 of 16 regions. Flipped at 0.

Press Space to let it run on, or rewind and aim at another cell with the arrows. Press `?` to list the keys, and `q` to quit.

Orange cells are alive only in the new history, blue ones only in the old, and gray ones in both. The shaded square is as far as a difference could have traveled. The cursor is green on a live cell and pink on an empty one, or `[]` when zoomed in. Without color, the game starts zoomed in, where each kind of cell has its own characters.

A change has healed once the two grids are identical. It has taken over while at least 12 of the grid's 16 regions, 4 by 4, hold a difference, however few cells that is.

## Bringing back a game
If a stray key scatters over your game, press Backspace. The last 20 games that `s`, `[`, `]`, `w`, `d`, `p` or a digit replaced are kept. Each `d` uses one of the 20, so drawing 20 cells pushes out every older game.

Backspace brings back the newest, paused, with its rule, both histories, its density and its cursor. The game that it leaves becomes the oldest, so pressing on comes round to it again. When there would be more than 20, the oldest is dropped, even if it's one that Backspace left.

## The map
Press `m` for a map of what flipping each cell would come to, 100 generations later. It fills in around the cursor, in some seconds at 80 by 24 and in some minutes at 200 by 60. The line below the board is about the cursor's cell.

| | Heals in one | Heals later | Still apart | Taken over | Not worked out |
|-|-|-|-|-|-|
| Color | black | blue | orange | red | gray |
| Zoomed in, empty | `.` | `o` | `+` | `X` | `?` |
| Zoomed in, alive | `.█` | `o█` | `+█` | `X█` | `?█` |

## Challenges
Press `c` for a challenge under the current rule. You have to find one flip, at generation 0, that leaves the purple patch alive or empty at a given generation. The patch is alive if any of its cells is. The verdict is about the new history, whichever history is showing.

Any flip that works solves the challenge, and no more than 20 do. Each challenge that you solve raises your level, which makes the next look further ahead, up to 12 generations.

While you aim, a green square marks where to look, which is every cell near enough to affect the patch in time. Press `h` for a hint, which replaces it with a square of 5 by 5, and again for one of 3 by 3. A hint always holds a flip that works, but it may also mark cells that are too far away to matter. Hints never cost you a level. Press `a` to see an answer, after which solving that challenge earns nothing.

Each kind of cell has its own characters, so the board can be read without color:

| | Alive | Empty | Alive, in the patch | Empty, in the patch |
|-|-|-|-|-|
| In the square | `▒▒` | `.` | `@@` | `::` |
| Outside it | `██` | blank | `##` | `··` |

A cell that's alive only in the new history is `++`, or `#+` in the patch. One that's alive only in the old is `--`, or `·-` in the patch.

## The keys
| Keys | What they do |
|-|-|
| Space, `r` | Run or pause, and rewind |
| `,` `.` `<` `>` | Go back or forward by 1 generation, and by 10 |
| `g` or Home | Go back to the flip, and from there to the start |
| `-` `+` | Slow down or speed up |
| Arrows | Aim, and with Shift aim faster |
| `f` or Enter, `u` | Flip the cell, and undo the flip |
| `v`, `z` | View the old or the new history alone, and zoom |
| `m`, `l` | Open or close the map, and look ahead by 100, 400 or 25 generations |
| `b`, `n`, `t` | Go to the map's best flip, the next best, and the slowest to heal |
| `s`, `[` `]` | Scatter again, and more thinly or thickly |
| `w`, `d` | Wipe the grid, and draw or erase a cell |
| Tab, `0` to `8` | Choose birth or survival, and turn a number of neighbors on or off |
| `p` | Take the next well-known rule |
| Backspace or Ctrl-H | Bring back a game that was replaced |
| `c`, Esc | Start a challenge, and go back to free play |
| `h` | Get a challenge's hint, and ask again for a closer one |
| `a` | Show a challenge's answer |
| `?`, `q` | List the keys, and quit |

A key that's held with Alt does nothing, except close the list of keys. That goes for `q` and Ctrl-C too. Terminals send an Alt key as Esc and then that key, so an Esc that's followed by another key within 50 ms may count as Alt. Alt-Esc arrives as Esc twice, so it does leave a challenge.

## What's proved
The compiler proves these of what the game works out, for every grid, rule and flip. `stet prove --list-claims` lists the exact claims.

- **The histories.** Every cell follows the rule, on a grid that wraps, however you step and rewind. A flip changes one cell of the new history, and nothing of the old. Differences never spread faster than one cell per generation.
- **The verdict.** The count of cells that differ is exact. A change is judged healed exactly when the grids are identical, and taken over exactly while 12 or more regions hold a difference.
- **The map.** Each outcome is the verdict that you'd get by making that flip and running that far. An open map is always about the old history's present cells, and using it changes neither history.
- **Bringing back.** A game that's replaced is kept as the newest of up to 20. It comes back exactly, and bringing it back loses no other.
- **Challenges.** From 1 to 20 flips solve each challenge, and the count of them is exact. A challenge is judged solved exactly when your flip leaves the patch as asked. Only solving it before you've seen the answer earns a level, and a level is never lost. A challenge changes nothing of free play, apart from pausing it and moving the cursor.
- **Hints.** The square of where to look always holds a flip that works, and the answer is one of those. A hint never moves, the second lies within the first, and neither costs a try or a level.
- **The cells.** Zoomed out, on a grid that fits the window, a cell is only ever drawn in its own place and color. In a challenge with both histories showing, the characters that are chosen for a cell away from the cursor tell which histories it's alive in, and whether it's in the patch.

## What's only tested
- What each key does is tested, along with the speeds, the presets and the size of a new grid.
- The rest of the screen is tested, including the zoomed-in board, scrolling, the chart's heights and the panel. The board, the title, the verdict and the chart are compared with a slow, plain model of the game, after fixed and random keys.
- The colors are tested to be as named above and easy to tell apart with 256 colors, and to stay different with 16. With 16, the shade shows only when zoomed in.
- It's tested that a map gets completed, in what order, which color an outcome gets, and that the cursor goes to the best flip.
- It's tested that a challenge is found for each well-known rule at levels 1 to 13. Which goal it has, which corner a second hint takes and which answer is shown are tested too.
- The built program is timed as it makes a whole map at 80 by 24, and as it answers keys during one at 200 by 60.

## What's checked as it runs
Each new challenge is run with its flip and without it, and is thrown away unless the flip solves it and doing nothing doesn't. Indexes and arithmetic are checked wherever the compiler can't prove them safe, and the tests try random keys and window sizes to look for a check that fails.
