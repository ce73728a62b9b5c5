// Draws the two histories on one grid, with their disagreements in color, or else the map.
import extra/tui { Color, Frame, Style }
import ./app { App }
import ./automaton { following }
import ./flip_map { FlipMap }
import ./grid { Cell, Side }
import ./round { Round }
import ./trial { Outcome }

// The glyphs are for the close-up, where they tell cells apart even without color.
pub table Look | color: Color   | glyph: Str | meaning: Str {
  alive        | :numbered(248) | "██"       | "alive in both"
  only_new     | :numbered(208) | "++"       | "only in the new"
  only_old     | :numbered(32)  | "--"       | "only in the old"
  in_reach     | :numbered(236) | ". "       | "in the flip's reach"
  dead         | :numbered(233) | "  "       | "empty"
}

const black: Color = :numbered(16)
pub const patch_style = Style { color: :numbered(219), background: :numbered(90) }
const cursor_color: Color = :numbered(226)

// The overview has only color to show the cursor by. Yellow won't do there, because a terminal with
// 16 colors draws orange as yellow.
const cursor_on_empty_color: Color = :numbered(213)
const cursor_on_life_color: Color = :numbered(46)

pub fn Look.style(self) -> Style {
  ink: Color = match self {
    :alive => @color
    :in_reach => :numbered(243)
    :only_new | :only_old | :dead => black
  }

  Style { color: ink, background: @color }
}

// A mark shows where to look for a challenge's flip. Each kind of cell has its own, so that a mark
// hides nothing, even without color. They're green, and the patch keeps its colors behind them.
pub table Mark   | glyph: Str | color: Color   | background: Color {
  alive          | "▒▒"       | :numbered(157) | :numbered(77)
  empty          | ". "       | :numbered(157) | :numbered(22)
  alive_in_patch | "@@"       | :numbered(22)  | patch_style.color
  empty_in_patch | "::"       | :numbered(157) | patch_style.background
}

pub fn Mark.style(self) -> Style { Style { color: @color, background: @background, bold: true } }

// The kinds of cell on the map. None is green or pink, since the cursor is.
pub table Kind | color: Color   | ink: Color     | glyph: Str | meaning: Str {
  heals_in_one | :numbered(233) | :numbered(248) | "."        | "heals in one"
  heals_later  | :numbered(32)  | :numbered(231) | "o"        | "heals later"
  still_apart  | :numbered(208) | :numbered(231) | "+"        | "still apart"
  taken_over   | :numbered(160) | :numbered(231) | "X"        | "taken over"
  unknown      | :numbered(241) | :numbered(250) | "?"        | "not worked out"
}

pub table kind_of(outcome: Outcome?) -> Kind {
  some(:healed(1))     => :heals_in_one
  some(:healed(_))     => :heals_later
  some(:apart(_))      => :still_apart
  some(:taken_over(_)) => :taken_over
  none                 => :unknown
}

pub fn Kind.style(self) -> Style { Style { color: @ink, background: @color } }

// In the map's close-up, this follows the kind's glyph if the cell is alive.
pub const life_glyph = "█"

fn map_glyphs(kind: Kind, is_alive: Bool) -> Text {
  "{kind.glyph}{if is_alive { life_glyph } else { " " }}"
}

// The shade shows where a difference could have traveled by now.
fn is_shaded(app: App, cell: Cell) -> Bool {
  experiment = app.experiment()
  (some(flip), some(age)) = (experiment.change?.cell, experiment.age()) else return false
  experiment.old_grid().distance(flip, cell) <= age
}

fn look(app: App, cell: Cell) -> Look {
  // A cell's look tells just which of the histories that are showing it's alive in.
  claim if app.lens is :both {
    (result is :alive | :only_old) == app.experiment().old_grid().is_alive(cell)
      and (result is :alive | :only_new) == app.experiment().new_grid().is_alive(cell)
  } else {
    shown = if app.lens is :old_only {
      app.experiment().old_grid()
    } else {
      app.experiment().new_grid()
    }

    result == if shown.is_alive(cell) { Look.alive } else { Look.dead }
  }

  experiment = app.experiment()
  (in_old, in_new) = (experiment.old_grid().is_alive(cell), experiment.new_grid().is_alive(cell))
  match app.lens {
    :old_only => if in_old { :alive } else { :dead }
    :new_only => if in_new { :alive } else { :dead }
    :both => match (in_old, in_new) {
      (true, true) => :alive
      (false, true) => :only_new
      (true, false) => :only_old
      (false, false) => if is_shaded(app, cell) { :in_reach } else { :dead }
    }
  }
}

// The cursor is hidden while time moves and after a challenge's start, since it would cover the
// cell that was flipped.
fn shows_cursor(app: App, cell: Cell) -> Bool {
  cell == app.cursor
    and app.motion is :paused
    and (app.round is none or app.aiming_round() is not none)
}

// Returns the positions to show along one axis. If they don't all fit, the cursor is in the middle.
fn visible(side: Side, room: Size, cursor: Size) -> List<Size> {
  claim result.size == min(side, room)
  claim if side <= room {
    every i, at in result { at == i }
  }

  // A board that scrolls skips nothing, and keeps the cursor in view.
  claim every i in 1..result.size { result[i] == following(result[i - 1], side) }
  claim if 0 < room < side and cursor < side { result[room / 2] == cursor }

  first = if side <= room { 0 } else { cursor - room / 2 }
  List.filled_by(min(side, room), i => (first + i).floor_mod(side))
}

pub fn draw(edit frame: Frame, app: App) {
  if app.is_close_up or app.round is not none {
    draw_close_up(edit frame, app)
  } else {
    draw_overview(edit frame, app)
  }
}

// Each character shows two cells, one above the other, which makes them about square.
fn draw_overview(edit frame: Frame, app: App) {
  // If the grid fits the board, each character has the colors of the two cells in its place.
  claim before Frame.put(_, x, row, _, style) {
    shown = app.experiment().old_grid()
    if shown.width <= old frame.columns and shown.height <= 2 * old frame.rows {
      style.color == overview_color(app, Cell { x, y: 2 * row })
        and (2 * row + 1 == shown.height
          or style.background == overview_color(app, Cell { x, y: 2 * row + 1 }))
    }
  }

  grid = app.experiment().old_grid()
  xs = visible(grid.width, frame.columns, app.cursor.x)
  ys = visible(grid.height, 2 * frame.rows, app.cursor.y)
  for row in 0..ys.size.ceil_div(2) {
    for column, x in xs {
      color = overview_color(app, Cell { x, y: ys[2 * row] })
      background: Color = if ys.get(2 * row + 1) is some(y) {
        overview_color(app, Cell { x, y })
      } else {
        :usual
      }

      frame.put(column, row, "▀", Style { color, background })
    }
  }
}

fn overview_color(app: App, cell: Cell) -> Color {
  claim if cell != app.cursor and app.map() is none { result == look(app, cell).color }
  claim if cell != app.cursor and app.map() is some(map) {
    result == kind_of(map.outcome(cell)).color
  }

  if shows_cursor(app, cell) {
    if app.is_cursor_on_life() { cursor_on_life_color } else { cursor_on_empty_color }
  } else if app.map() is some(map) {
    kind_of(map.outcome(cell)).color
  } else {
    look(app, cell).color
  }
}

// Each cell is two characters wide, or a multiple of that if the whole grid would still fit.
fn draw_close_up(edit frame: Frame, app: App) {
  grid = app.experiment().old_grid()
  scale = max(min(frame.columns / (2 * grid.width), frame.rows / grid.height), 1)
  xs = visible(grid.width, frame.columns / 2, app.cursor.x)
  for row, y in visible(grid.height, frame.rows, app.cursor.y) {
    for column, x in xs {
      (glyph, style) = close_up_tile(app, Cell { x, y })
      for line in 0..scale {
        frame.put(2 * scale * column, scale * row + line, glyph.repeat(scale), style)
      }
    }
  }
}

fn close_up_tile(app: App, cell: Cell) -> (Text, Style) {
  if app.map() is some(map) { return map_tile(app, map, cell) }

  seen = look(app, cell)
  is_in_patch = app.round is some(round) and round.attempt.challenge.puzzle.marks(cell)
  (glyph, style) = if is_marked(app, cell) and mark_for(seen, is_in_patch) is some(mark) {
    (mark.glyph, mark.style())
  } else if is_in_patch {
    patch_tile(seen)
  } else {
    (seen.glyph, seen.style())
  }

  if not shows_cursor(app, cell) { return (glyph, style) }

  color = if seen is :alive | :only_new { black } else { cursor_color }
  ("[]", Style { color, background: style.background, bold: true })
}

fn map_tile(app: App, map: FlipMap, cell: Cell) -> (Text, Style) {
  if shows_cursor(app, cell) {
    return ("[]", Style { color: cursor_color, background: black, bold: true })
  }

  kind = kind_of(map.outcome(cell))
  (map_glyphs(kind, app.experiment().old_grid().is_alive(cell)), kind.style())
}

fn is_marked(app: App, cell: Cell) -> Bool {
  app.lens is :both and app.aiming_round() is some(round) and round.is_worth_trying(cell)
}

// The cell that was flipped shows the flip instead of a mark.
table mark_for(seen: Look, is_in_patch: Bool) -> Mark? {
  :alive                 | false => :alive
  :alive                 | true  => :alive_in_patch
  :dead or :in_reach     | false => :empty
  :dead or :in_reach     | true  => :empty_in_patch
  :only_new or :only_old | _     => none
}

// A disagreement in the patch has one character of the patch's, and one of its own.
pub fn patch_tile(seen: Look) -> (Str, Style) {
  match seen {
    :alive => ("##", Style { color: patch_style.background, background: patch_style.color })
    :only_new => ("#+", Style { color: patch_style.background, background: seen.color })
    :only_old => ("·-", Style { ..patch_style, color: seen.color, bold: true })
    :in_reach | :dead => ("··", patch_style)
  }
}

// Whether the player is aiming with both histories showing, and the cell is neither under the
// cursor nor the one that she flipped.
spec fn is_in_plain_view(app: App, cell: Cell) -> Bool {
  app.lens is :both
    and app.round is some(round)
    and round.attempt.experiment.original.generation == 0
    and round.attempt.challenge.puzzle.start.value.has(cell)
    and cell != app.cursor
    and round.attempt.experiment.change?.cell != cell
}

// A cell's characters alone tell whether it's in the square of where to look, whether it's alive,
// and whether it's in the patch: cells that differ in any of those are never drawn alike.
pub proof fn tiles_hide_nothing(app: App, round: Round, a: Cell, b: Cell) {
  require app.round == round, is_in_plain_view(app, a), is_in_plain_view(app, b)
  claim if close_up_tile(app, a).0 == close_up_tile(app, b).0 {
    puzzle = round.attempt.challenge.puzzle
    round.is_worth_trying(a) == round.is_worth_trying(b)
      and puzzle.start.value.is_alive(a) == puzzle.start.value.is_alive(b)
      and puzzle.marks(a) == puzzle.marks(b)
  }

  // A cell in the square has one of the marks, and so has any cell that's drawn like it.
  prove every mark: Mark {
    if close_up_tile(app, a).0 == mark.glyph and close_up_tile(app, b).0 == mark.glyph {
      round.is_worth_trying(a) and round.is_worth_trying(b)
    }
  } by {
    marks_show_the_square(app, round, a, mark)
    marks_show_the_square(app, round, b, mark)
  }

  tiles_show_every_difference(app, round, a, b)
}

// At any generation, a cell's characters alone tell which histories it's alive in, and whether it's
// in the patch. Only the cursor may cover them.
pub proof fn tiles_show_every_difference(app: App, round: Round, a: Cell, b: Cell) {
  require app.round == round, app.lens is :both
  require round.attempt.challenge.puzzle.start.value.has(a), not shows_cursor(app, a)
  require round.attempt.challenge.puzzle.start.value.has(b), not shows_cursor(app, b)
  claim if close_up_tile(app, a).0 == close_up_tile(app, b).0 {
    (experiment, puzzle) = (app.experiment(), round.attempt.challenge.puzzle)
    experiment.old_grid().is_alive(a) == experiment.old_grid().is_alive(b)
      and experiment.new_grid().is_alive(a) == experiment.new_grid().is_alive(b)
      and puzzle.marks(a) == puzzle.marks(b)
  }
}

// Every cell of the square has the mark for its kind, and no other cell has a mark.
pub proof fn marks_show_the_square(app: App, round: Round, cell: Cell, mark: Mark) {
  require app.round == round, is_in_plain_view(app, cell)
  claim (close_up_tile(app, cell).0 == mark.glyph) == {
    puzzle = round.attempt.challenge.puzzle
    round.is_worth_trying(cell)
      and puzzle.start.value.is_alive(cell) == (mark is :alive | :alive_in_patch)
      and puzzle.marks(cell) == (mark is :alive_in_patch | :empty_in_patch)
  }
}

// On the map, a cell's characters alone tell its kind and whether it's alive in the old history.
// Only the cursor may cover them.
pub proof fn map_tiles_hide_nothing(app: App, map: FlipMap, a: Cell, b: Cell) {
  require app.map() == map, a != app.cursor, b != app.cursor
  require map.start.value.has(a), map.start.value.has(b)
  require app.sandbox.old_grid().has(a), app.sandbox.old_grid().has(b)
  claim if close_up_tile(app, a).0 == close_up_tile(app, b).0 {
    kind_of(map.outcome(a)) == kind_of(map.outcome(b))
      and app.sandbox.old_grid().is_alive(a) == app.sandbox.old_grid().is_alive(b)
  }
}
