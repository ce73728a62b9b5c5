// Plays free play by its keys, and compares what's on the screen with the plain model.
import extra/tui { Color, Frame, Style }
import ./board { Look }
import ./chart
import ./experiment { Experiment }
import ./grid { Cell, Grid }
import ./model { Model }
import ./player { Player, characters }
import ./rule { Rule }

table Move    | keys: Str {
  step        | "."
  step_back   | ","
  jump        | ">"
  long_jump   | ">>>>>>>"
  jump_back   | "<"
  go_back     | "g"
  flip        | "f"
  undo_flip   | "u"
  nudge       | "\x1b[C\x1b[B\x1b[B"
  stride      | "\x1b[1;2D\x1b[1;2A"
  change_lens | "v"
  zoom        | "z"
}

fn follow(edit model: Model, move: Move) {
  match move {
    :step => model.travel(1)
    :step_back => model.travel(-1)
    :jump => model.travel(10)
    :long_jump => model.travel(70)
    :jump_back => model.travel(-10)
    :go_back => model.travel(if model.age() > 0 { -model.age() } else { -model.generation })
    :flip => model.flip_cell()
    :undo_flip => model.flip = none
    :nudge => model.aim(1, 2)
    :stride => model.aim(-5, -5)
    :change_lens => model.lens = match model.lens {
      :both => :old_only
      :old_only => :new_only
      :new_only => :both
    }
    :zoom => model.is_close_up = not model.is_close_up
  }
}

// Returns the position on the grid's axis that's shown at this place on the board, if any is.
fn shown_at(place: Int, room: Int, side: Int, cursor: Int) -> Int? {
  if place >= min(room, side) { return none }
  if side <= room { place } else { (cursor + place - room / 2).floor_mod(side) }
}

fn has_cursor(model: Model, x: Int, y: Int) -> Bool {
  model.is_paused and (x, y) == (model.x, model.y)
}

// The cursor is green on a live cell, and yellow on an empty one.
fn color_of(model: Model, x: Int, y: Int) -> Color {
  if not has_cursor(model, x, y) { return model.look(x, y).color }
  if model.old_cells()[y][x] { :numbered(46) } else { :numbered(226) }
}

// These two return the character at a place on a board of this size, and the colors that it shows.
fn in_overview(model: Model, size: (Int, Int), column: Int, row: Int) -> (Char, Color, Color)? {
  x = try shown_at(column, size.0, model.width(), model.x)
  upper = try shown_at(2 * row, 2 * size.1, model.height(), model.y)
  lower = shown_at(2 * row + 1, 2 * size.1, model.height(), model.y)
  ('▀', color_of(model, x, upper), lower.map(y => color_of(model, x, y)) else :usual)
}

fn in_close_up(model: Model, size: (Int, Int), column: Int, row: Int) -> (Char, Color, Color)? {
  var scale = 1
  while 2 * (scale + 1) * model.width() <= size.0 and (scale + 1) * model.height() <= size.1 {
    scale += 1
  }

  x = try shown_at(column / (2 * scale), size.0 / 2, model.width(), model.x)
  y = try shown_at(row / scale, size.1, model.height(), model.y)
  look = model.look(x, y)
  if has_cursor(model, x, y) {
    ink: Color = if look is :alive | :only_new { :numbered(16) } else { :numbered(226) }
    return ("[]".char_list()[column % 2], ink, look.color)
  }

  (look.glyph.char_list()[column % 2], look.style().color, look.color)
}

// The sidebar and the gap take 26 columns. The title is above the board, and 7 rows are below it.
fn expect_board(frame: Frame, model: Model) {
  size = (frame.columns - 26, frame.rows - 8)
  screen = characters(frame)
  for row in 0..size.1 {
    for column in 0..size.0 {
      (character, style) = screen[1 + row][column]
      wanted = if model.is_close_up {
        in_close_up(model, size, column, row)
      } else {
        in_overview(model, size, column, row)
      }

      expect (column, row, (character, style.color, style.background))
        == (column, row, wanted else (' ', :usual, :usual))
    }
  }
}

// chart.tests checks how counts are drawn, and this checks that the right ones are.
fn expect_chart(frame: Frame, model: Model) {
  color = if model.status().starts_with("Taken over") { Color.red } else { Look.only_new.color }
  var wanted = Frame.new((frame.columns, 4))
  chart.draw_differences(edit wanted, model.counts(), color)
  expect frame.runs()[frame.rows - 5..frame.rows - 1] == wanted.runs()
}

fn expect_words(frame: Frame, model: Model) {
  lines = frame.text().lines().map(line => line.trim_end())
  alive = model.new_cells().sum(row => row.count(is_alive => is_alive))
  motion = if model.is_paused { "paused" } else { "running" }
  expect lines[0]
    == "One Cell Changed   generation {model.generation}   {alive} alive   {motion}, 10 a second"
  expect lines[frame.rows - 6] == model.status()
}

// Makes the moves in both, and returns the verdicts' first words. A narrow window cuts words off.
fn play(edit player: Player, moves: [Move]) -> Set<Text> {
  (grid, cursor) = (player.grid(), player.app.cursor)
  chosen = player.app.sandbox.original.rule
  var model = Model { rule: chosen, olds: [grid.rows], x: cursor.x, y: cursor.y }
  var verdicts = Set<Text>()
  expect_board(player.frame(), model)
  for move in moves {
    _ = player.press(move.keys)
    follow(edit model, move)
    frame = player.frame()
    expect_board(frame, model)
    expect_chart(frame, model)
    if frame.columns >= 80 { expect_words(frame, model) }
    verdicts.add(model.status().cut(':').0)
  }

  verdicts
}

test "the game that opens agrees with the model, until a change takes over" {
  var player = Player.new(seed: 3)
  moves: List<Move> = [
    :jump,
    :flip,
    :step,
    :jump,
    :long_jump,
    :long_jump,
    :change_lens,
    :change_lens,
  ]
  verdicts = play(edit player, moves + [:change_lens, :zoom, :stride, :go_back, :step_back])
  expect verdicts.has("Still apart") and verdicts.has("Taken over")
}

test "a grid that the window has shrunk or grown around agrees with the model" {
  var player = Player.new()
  player.session.resize(each((80, 23), (79, 24), (47, 15), (27, 9), (135, 41)))
  _ = play(edit player, [:stride, :flip, :jump, :stride, :stride, :stride, :zoom, :nudge, :stride])
}

type SmallSide = Int where 1 <= it <= 9

// A small grid is magnified in the first window, and scrolls in the others.
table Window | size: (Int, Int) {
  tall       | (80, 24)
  short      | (80, 11)
  narrow     | (31, 14)
}

test "the screen agrees with the model, under any rule and on a grid of any shape" (
  width: SmallSide,
  height: SmallSide,
  start: [Bool; 81],
  chosen: Rule,
  window: Window,
  moves: List<Move>,
) {
  set_time_limit(120s)
  var grid = Grid.empty(width, height)
  for at, is_alive in start[..width * height] {
    if is_alive { grid.flip(Cell { x: at % width, y: at / width }) }
  }

  var player = Player.on(["."])
  player.app.sandbox = Experiment.new(grid, chosen)
  player.session.resize(window.size)
  _ = play(edit player, moves)
}
