// Draws the grid.
import extra/tui { Color, Frame, Style }
import ./app { App }
import ./grid { Cell }

table Look | color: Color {
  dead     | :numbered(233)
  alive    | :numbered(250)
}

fn look(app: App, cell: Cell) -> Look {
  if app.history.now.value.is_alive(cell) { :alive } else { :dead }
}

// Each character shows two cells, one above the other, which makes them about square.
pub fn draw(edit frame: Frame, app: App) {
  grid = app.history.now.value
  for row in 0..min(frame.rows, grid.height.ceil_div(2)) {
    for x in 0..min(frame.columns, grid.width) {
      below = Cell { x, y: 2 * row + 1 }
      color = look(app, Cell { x, y: 2 * row }).color
      background: Color = if grid.has(below) { look(app, below).color } else { :usual }
      frame.put(x, row, "▀", Style { color, background })
    }
  }
}
