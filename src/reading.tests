// Reads the parts of the screen. The layout is written out here, and not taken from the view.
import extra/tui { Color, Frame, Run, Style }
import ./grid { Cell }
import ./palette { Kind }

// The title is above the board, and the timeline, the status, the chart and the footer are below.
const board_top = 1
const rows_below_board = 7
pub const chart_rows = 4

const gap = 2
const sidebar_width = 24
const usual_columns = 80

// These count rows of the sidebar.
const briefing_rows = 7
const map_legend_top = 7

// These read the screen's text.

pub fn title_line(screen: Str) -> Str { screen.lines()[0].trim_end() }

// The title's count of live cells.
pub fn alive(screen: Str) -> Int {
  title_line(screen).split_text("   ")[2].trim_suffix(" alive").to_int() else panic("no count")
}

fn line_below_board(screen: Str, index: Int) -> Str {
  lines = screen.lines()
  lines[lines.size - rows_below_board + index].trim_end()
}

pub fn timeline_line(screen: Str) -> Str { line_below_board(screen, 0) }
pub fn status_line(screen: Str) -> Str { line_below_board(screen, 1) }
pub fn footer_line(screen: Str) -> Str { line_below_board(screen, rows_below_board - 1) }
pub fn above_footer(screen: Str) -> Str { screen.trim_end().cut_last('\n').0 }

fn area(screen: Str, left: Int, top: Int, width: Int, height: Int) -> List<Text> {
  screen.lines()[top..top + height].map(line => {
    line.pad_end(left + width).char_list()[left..left + width].map(c => "{c}").join("")
  })
}

// Returns a rectangle of the close-up, which is measured in tiles of two characters.
pub fn close_up(screen: Str, top_left: Cell, width: Int, height: Int) -> List<Text> {
  area(screen, 2 * top_left.x, board_top + top_left.y, 2 * width, height)
}

// The window has to be 80 columns wide.
fn sidebar_lines(screen: Str, top: Int, count: Int) -> List<Text> {
  area(screen, usual_columns - sidebar_width, board_top + top, sidebar_width, count)
    .map(line => copy line.trim_end())
}

pub fn briefing_lines(screen: Str) -> List<Text> { sidebar_lines(screen, 0, briefing_rows) }
pub fn map_heading(screen: Str) -> Text { sidebar_lines(screen, map_legend_top, 1)[0] }

fn legend_row(kind: Kind) -> Int { map_legend_top + 1 + Int(kind) }

pub fn legend_line(screen: Str, kind: Kind) -> Text {
  sidebar_lines(screen, legend_row(kind), 1)[0]
}

// The legend's counts: heals in one, heals later, still apart, taken over, and not worked out.
pub fn map_counts(screen: Str) -> Text {
  Kind.all
    .map(kind => copy (legend_line(screen, kind).words().last() else panic("no count")))
    .join(" ")
}

// These read a frame, which has the styles too.

// Each character and its style, by row and then by column.
pub type Characters = List<List<(Char, Style)>>

fn characters(frame: Frame) -> Characters {
  frame.runs().map(runs => {
    var row = runs.flat_map(run => run.text.char_list().map(character => (character, run.style)))
    row.grow_to(frame.columns, (' ', Style {}))
    row
  })
}

// The board's columns and rows.
pub fn board_size(frame: Frame) -> (Int, Int) {
  (frame.columns - gap - sidebar_width, frame.rows - board_top - rows_below_board)
}

pub fn board_and_sidebar(frame: Frame) -> Characters {
  copy characters(frame)[board_top..frame.rows - rows_below_board]
}

pub fn board_of(frame: Frame) -> Characters {
  board_and_sidebar(frame).map(row => copy row[..board_size(frame).0])
}

pub fn sidebar_of(frame: Frame) -> Characters {
  board_and_sidebar(frame).map(row => copy row[frame.columns - sidebar_width..])
}

pub fn legend_color(frame: Frame, kind: Kind) -> Color {
  sidebar_of(frame)[legend_row(kind)][0].1.background
}

pub fn status_color(frame: Frame) -> Color {
  characters(frame)[frame.rows - rows_below_board + 1][0].1.color
}

pub fn chart_of(frame: Frame) -> List<List<Run>> {
  footer = frame.rows - 1
  copy frame.runs()[footer - chart_rows..footer]
}

// The two characters that show a cell in the close-up, and the first one's style.
pub data Tile { glyph: Text, style: Style }

pub fn tile_of(pair: [(Char, Style)]) -> Tile {
  Tile { glyph: "{pair[0].0}{pair[1].0}", style: pair[0].1 }
}

// These two need a board that's neither scrolled nor magnified, as a challenge's is at 80 by 24.
pub fn tiles_on(frame: Frame) -> Map<Cell, Tile> {
  var tiles = Map<Cell, Tile>()
  for y, row in board_of(frame) {
    for x, pair in row.chunks(2) { tiles[Cell { x, y }] = tile_of(pair) }
  }

  tiles
}

pub fn overview_color_at(board: Characters, cell: Cell) -> Color {
  style = board[cell.y / 2][cell.x].1
  if cell.y % 2 == 0 { style.color } else { style.background }
}
