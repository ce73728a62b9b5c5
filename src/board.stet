// Lays out the board, zoomed out or close up, and scrolls it. tiles.stet says how each cell looks.
import extra/tui { Color, Frame, Style }
import ./app { App }
import ./automaton { following }
import ./grid { Cell, Side }
import ./tiles { close_up_tile, overview_color }

// Returns the positions to show along one axis. If they don't all fit, the cursor is in the middle.
fn visible(side: Side, room: Size, cursor: Size) -> List<Size> {
  claim result.size == min(side, room)
  claim if side <= room {
    every i, at in result { at == i }
  }

  // A board that scrolls skips nothing, and keeps the cursor in view.
  claim every i in 1..result.size { result[i] == following(result[i - 1], side) }
  claim if 0 < room < side and cursor < side { result[room / 2] == cursor }

  first = if side <= room { 0 } else { cursor - room / 2 }
  List.filled_by(min(side, room), i => (first + i).floor_mod(side))
}

pub fn draw(edit frame: Frame, app: App) {
  if app.free_play.is_close_up or app.round is not none {
    draw_close_up(edit frame, app)
  } else {
    draw_overview(edit frame, app)
  }
}

// Each character shows two cells, one above the other, which makes them about square.
fn draw_overview(edit frame: Frame, app: App) {
  // If the grid fits the board, each character has the colors of the two cells in its place.
  claim before Frame.put(_, x, row, _, style) {
    shown = app.experiment().old_grid()
    if shown.width <= old frame.columns and shown.height <= 2 * old frame.rows {
      style.color == overview_color(app, Cell { x, y: 2 * row })
        and (2 * row + 1 == shown.height
          or style.background == overview_color(app, Cell { x, y: 2 * row + 1 }))
    }
  }

  grid = app.experiment().old_grid()
  xs = visible(grid.width, frame.columns, app.cursor().x)
  ys = visible(grid.height, 2 * frame.rows, app.cursor().y)
  for row in 0..ys.size.ceil_div(2) {
    for column, x in xs {
      color = overview_color(app, Cell { x, y: ys[2 * row] })
      background: Color = if ys.get(2 * row + 1) is some(y) {
        overview_color(app, Cell { x, y })
      } else {
        :usual
      }

      frame.put(column, row, "▀", Style { color, background })
    }
  }
}

// Each cell is two characters wide, or a multiple of that if the whole grid would still fit.
fn draw_close_up(edit frame: Frame, app: App) {
  grid = app.experiment().old_grid()
  scale = max(min(frame.columns / (2 * grid.width), frame.rows / grid.height), 1)
  xs = visible(grid.width, frame.columns / 2, app.cursor().x)
  for row, y in visible(grid.height, frame.rows, app.cursor().y) {
    for column, x in xs {
      (glyph, style) = close_up_tile(app, Cell { x, y })
      for line in 0..scale {
        frame.put(2 * scale * column, scale * row + line, glyph.repeat(scale), style)
      }
    }
  }
}
