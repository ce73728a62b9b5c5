// What the screen shows.
import extra/term_ui as ui
import extra/tui { Run, Style }
import ./app { App, Motion }
import ./board
import ./chart
import ./grid { Side }
import ./keys
import ./sidebar

// The rows that aren't the board's.
const other_rows = 3
const gap = 2
const min_side = 16

table describe(motion: Motion) -> Str {
  :paused    => "paused"
  :running   => "running"
  :rewinding => "rewinding"
}

// Returns the size of grid that fills the board in a window of this size.
pub fn room_in(columns: Int, rows: Int) -> (Side, Side) {
  (max(columns - gap - sidebar.width, min_side), max(2 * (rows - other_rows), min_side))
}

// This runs several times for each key or timer, so the game only changes inside a handler.
pub fn show(edit app: App) {
  ui.intercept_keys(event => {
    app.apply(keys.action_for(event) else return false)
    true
  })

  if ui.is_pressed(:char('q')) { ui.quit() }
  if app.motion is not :paused and ui.every("tick", 1s / app.speed()) { app.tick() }

  ui.with_size((columns, rows) => {
    app.room = room_in(columns, rows)
    title(app)
    ui.row(height: :fill, gap: gap, () => {
      ui.canvas((edit frame) => board.draw(edit frame, app))
      sidebar.show(app)
    })

    ui.canvas(height: :fixed(1), (edit frame) => chart.draw_timeline(edit frame, app.experiment))
    ui.label("space run  r rewind  , . step  arrows aim  f flip  v view  z zoom  s scatter  q quit")
  })
}

fn title(app: App) {
  ui.styled_text(
    [
      Run { text: "One Cell Changed", style: Style { bold: true } },
      Run { text: "   generation {app.experiment.generation()}" },
      Run { text: "   {app.experiment.new_grid().population()} alive" },
      Run { text: "   {describe(app.motion)}, {app.speed()} a second", style: Style { dim: true } },
    ],
    wraps: false,
  )
}
