// Plays the game by its keys. A Session runs the view with no terminal.
import extra/term_ui as ui
import extra/tui { Frame }
import ./app { App }
import ./challenge { Challenge, Level }
import ./flip_map { FlipMap }
import ./grid { Cell, Grid }
import ./keyboard { right, up }
import ./pictures { grid_of }
import ./reading { tiles_on }
import ./rule { Part, Rule, life }
import ./view { options, room_in, show }

pub data Player { app: App, session: ui.Session }

pub fn Player.new(columns: Int = 80, rows: Int = 24, seed: Int = 1, level: Level = 1) -> Player {
  app = App.new(seed, room_in(columns, rows), level)
  Player { app, session: ui.Session.new((columns, rows)) }
}

// Starts in Life on this grid, with the cursor at the top left.
pub fn Player.on(picture: [Str]) -> Player { Player.drawing(grid_of(picture), life) }

// Chooses this rule and draws this grid by hand, and leaves the cursor at the top left.
pub fn Player.drawing(grid: Grid, chosen: Rule) -> Player {
  var player = Player.new()
  player.app.room = (grid.width, grid.height)
  player.app.apply(:set_up(:wipe))
  for part in Part.all {
    for count in 0..=8 {
      if chosen.counts(part)[count] != life.counts(part)[count] {
        player.app.apply(:set_up(:toggle(count)))
      }
    }

    player.app.apply(:set_up(:switch_part))
  }

  for y, row in grid.rows {
    for x, is_alive in row {
      player.aim_at(Cell { x, y })
      if is_alive { player.app.apply(:set_up(:draw)) }
    }
  }

  player.aim_at(Cell { x: 0, y: 0 })
  expect player.grid() == grid and player.app.sandbox().original.rule == chosen
  player
}

pub fn Player.aim_at(edit self, cell: Cell) {
  @app.apply(:move(i8(cell.x - @app.cursor().x), i8(cell.y - @app.cursor().y)))
}

pub fn Player.frame(edit self) -> Frame {
  @session.render((edit provider) => with ui.View = edit provider { show(edit @app) })
}

pub fn Player.grid(self) -> Grid { @app.experiment().old_grid() }

// Returns the text on the screen after these keys.
pub fn Player.press(edit self, keys: Str) -> Text {
  @session.send_keys(keys, uses_alt: options.uses_alt)
  @frame().text()
}

// Returns the characters that show each cell of a challenge after these keys.
pub fn Player.glyphs_after(edit self, keys: Str) -> Map<Cell, Text> {
  _ = @press(keys)
  Map.of_pairs(tiles_on(@frame()).map((cell, tile) => (cell, tile.glyph)))
}

// Lets the time pass in small steps, as the event loop would.
pub fn Player.wait(edit self, time: Duration) -> Text {
  for _ in 0..time.ms() / 25 {
    @session.advance(25ms)
    _ = @frame()
  }

  @frame().text()
}

pub fn Player.challenge(self) -> Challenge {
  (@app.round else panic("no challenge")).attempt.challenge
}

// Moves the cursor to the cell with the arrows, flips it, and waits for the result.
pub fn Player.try_flip(edit self, cell: Cell) -> Text {
  across = (cell.x - @app.cursor().x).floor_mod(challenge.width)
  upward = (@app.cursor().y - cell.y).floor_mod(challenge.height)
  _ = @press(right.repeat(across) + up.repeat(upward) + "f")
  @wait(1s)
}

// Waits until the map is complete, which mustn't take more than a minute of the game's time.
pub fn Player.finish_map(edit self) -> Text {
  for _ in 0..600 {
    if @map().is_complete() { return @press("") }
    _ = @wait(100ms)
  }

  panic("the map wasn't completed")
}

pub fn Player.map(self) -> FlipMap { @app.map() else panic("the map isn't open") }
