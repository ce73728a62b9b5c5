// What the screen shows.
import extra/term_ui as ui
import extra/tui { Run, Style }
import ./app { App, Motion }
import ./board
import ./chart
import ./grid { Side }
import ./keys

// The rows that aren't the board's.
const other_rows = 3
const min_side = 16

table describe(motion: Motion) -> Str {
  :paused    => "paused"
  :running   => "running"
  :rewinding => "rewinding"
}

// Returns the size of grid that fills the board in a window of this size.
pub fn room_in(columns: Int, rows: Int) -> (Side, Side) {
  (max(columns, min_side), max(2 * (rows - other_rows), min_side))
}

// This runs several times for each key or timer, so the game only changes inside a handler.
pub fn show(edit app: App) {
  ui.intercept_keys(event => {
    :key(key, :plain) = event else return false
    app.apply(keys.action_for(key) else return false)
    true
  })

  if ui.is_pressed(:char('q')) { ui.quit() }
  if app.motion is not :paused and ui.every("tick", 1s / app.speed()) { app.tick() }

  ui.with_size((columns, rows) => {
    app.room = room_in(columns, rows)
    title(app)
    ui.canvas((edit frame) => board.draw(edit frame, app))
    ui.canvas(height: :fixed(1), (edit frame) => chart.draw_timeline(edit frame, app.history))
    ui.label("space run  r rewind  , . step  s scatter  q quit")
  })
}

fn title(app: App) {
  ui.styled_text(
    [
      Run { text: "One Cell Changed", style: Style { bold: true } },
      Run { text: "   generation {app.history.generation}" },
      Run { text: "   {app.history.now.value.population()} alive" },
      Run { text: "   {describe(app.motion)}, {app.speed()} a second", style: Style { dim: true } },
    ],
    wraps: false,
  )
}
