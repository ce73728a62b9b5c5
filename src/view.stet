// What the screen shows, and what each key does.
import extra/term_ui as ui
import extra/tui { Key, Style }
import ./app { Action, App }
import ./board
import ./grid { Side }

// The rows that aren't the board's.
const other_rows = 2
const min_side = 16

table action_for(key: Key) -> Action? {
  :char('s')               => :scatter
  :char(' ')               => :run_or_pause
  :char('.')               => :step
  :char('-')               => :slower
  :char('+') or :char('=') => :faster
  else                     => none
}

// Returns the size of grid that fills the board in a window of this size.
pub fn room_in(columns: Int, rows: Int) -> (Side, Side) {
  (max(columns, min_side), max(2 * (rows - other_rows), min_side))
}

// This runs several times for each key or timer, so the game only changes inside a handler.
pub fn show(edit app: App) {
  ui.intercept_keys(event => {
    :key(key, :plain) = event else return false
    app.apply(action_for(key) else return false)
    true
  })

  if ui.is_pressed(:char('q')) { ui.quit() }
  if app.is_running and ui.every("tick", 1s / app.speed()) { app.tick() }

  ui.with_size((columns, rows) => {
    app.room = room_in(columns, rows)
    ui.label("One Cell Changed   {app.grid.population()} alive", style: Style { bold: true })
    ui.canvas((edit frame) => board.draw(edit frame, app))
    ui.label("space run  . step  s scatter  q quit")
  })
}
